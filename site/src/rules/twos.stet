// Chooses which poses to hold for two frames. This is only advice: plan.stet checks each choice
// against the rules before it takes it.
import ./measure { Mm }
import ./track { Spot, is_below, is_within }

// Whether the pose at index `at` may last two frames.
pub fn may_hold(track: [Spot], at: Size, limit: Mm) -> Bool {
  at + 2 < track.size
    and not track[at].is_on_ones
    and not track[at + 1].is_key
    and is_within(track[at], track[at + 2], limit)
}

// What a way of shooting costs her, with the worst first. The sum of the squared steps is least
// when they're even, so an odd frame goes where the move is fastest, and not where it's already
// tiny.
data Cost { too_small: Int = 0, moves: Int = 0, unevenness: Int = 0 }
Cost is Ordered

fn Cost.with_move(self, from: Spot, to: Spot, gauge: Mm) -> Cost {
  step = (to.along - from.along).units
  Cost {
    too_small: @too_small + if is_below(from, to, gauge) { 1 } else { 0 },
    moves: @moves + 1,
    unevenness: @unevenness + step * step,
  }
}

// For each frame, whether a pose that starts there is best held for two. Working back from the end,
// the cheapest way on from every later frame is already known.
pub fn advise(track: [Spot], limit: Mm, gauge: Mm) -> List<Bool> {
  claim result.size == track.size

  var advice = List.filled(track.size, false), costs = List.filled(track.size, Cost {})
  for at in reverse 0..track.size - 1 {
    costs[at] = costs[at + 1].with_move(track[at], track[at + 1], gauge)
    if not may_hold(track, at, limit) { continue }
    held = costs[at + 2].with_move(track[at], track[at + 2], gauge)
    if held <= costs[at] { (advice[at], costs[at]) = (true, held) }
  }

  advice
}
