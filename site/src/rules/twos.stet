// Chooses which poses to hold for two frames. This is only advice: plan.stet checks each choice
// against the rules before it takes it.
import ./measure { Mm }
import ./score { Score, with_move }
import ./track { Spot, is_below, is_pause, is_within, rest_at }

// Whether the pose at index `at` may last two frames.
pub fn may_hold(track: [Spot], at: Size, limit: Mm) -> Bool {
  at + 2 < track.size
    and not track[at].is_on_ones
    and not track[at + 1].is_key
    and is_within(track[at], track[at + 2], limit)
}

// What a way of shooting costs her, with the worst first. The sum of the squared moves is least
// when they're even, so an odd frame goes where the move is fastest, and not where it's already
// tiny.
pub data Cost { too_small: Int = 0, moves: Int = 0, unevenness: Int = 0 }
pub Cost is Ordered

fn Cost.with_move(self, from: Spot, to: Spot, gauge: Mm) -> Cost {
  length = (to.along - from.along).units
  Cost {
    too_small: @too_small
      + if not is_pause(from, to) and is_below(from, to, gauge) { 1 } else { 0 },
    moves: @moves + 1,
    unevenness: @unevenness + length * length,
  }
}

// For a pose that starts on some frame: whether it's best held for two, and the least that the rest
// of the shot then costs.
pub data Advice { prefers_two: Bool = false, cost: Cost = Cost {} }

// The advice for each frame. Working back from the end, the cheapest way on from every later frame
// is already known.
pub fn advise(track: [Spot], limit: Mm, gauge: Mm) -> List<Advice> {
  claim result.size == track.size
  claim every at in 0..track.size { is_cheapest(track, result, at, limit, gauge) }

  var advice = List.filled(track.size, Advice {})
  for at in reverse 0..track.size {
    invariant every later in at..track.size { is_cheapest(track, advice, later, limit, gauge) }

    advice[at] = advice_at(track, advice, at, limit, gauge)
  }

  advice
}

fn advice_at(track: [Spot], advice: [Advice], at: Size, limit: Mm, gauge: Mm) -> Advice {
  next = at + (rest_at(track, at) else 1)
  if next >= track.size { return Advice {} }
  plain = advice[next].cost.with_move(track[at], track[next], gauge)
  if rest_at(track, at) is none and may_hold(track, at, limit) {
    held = advice[at + 2].cost.with_move(track[at], track[at + 2], gauge)
    if held <= plain { return Advice { prefers_two: true, cost: held } }
  }

  Advice { cost: plain }
}

pub spec fn score_of(cost: Cost) -> Score { (cost.too_small, cost.moves, cost.unevenness) }

// The score of going from one frame's spot to another's, and taking the advice from there.
spec fn score_via(track: [Spot], advice: [Advice], at: Int, next: Int, gauge: Mm) -> Score {
  if next >= track.size { return (0, 0, 0) }
  with_move(score_of(advice[next].cost), track[at], track[next], gauge)
}

// The advice at one frame is the cheapest choice there, given the advice for later ones.
pub spec fn is_cheapest(track: [Spot], advice: [Advice], at: Size, limit: Mm, gauge: Mm) -> Bool {
  score = score_of(advice[at].cost)
  if rest_at(track, at) is some(frames) {
    return score == score_via(track, advice, at, at + frames, gauge)
  }

  single = score_via(track, advice, at, at + 1, gauge)
  held = score_via(track, advice, at, at + 2, gauge)
  prefers_two = is_holdable(track, at, limit) and held <= single
  advice[at].prefers_two == prefers_two and score == if prefers_two { held } else { single }
}

// This is may_hold, in numbers that can't overflow.
pub spec fn is_holdable(track: [Spot], at: Size, limit: Mm) -> Bool {
  if at + 2 >= track.size or track[at].is_on_ones or track[at + 1].is_key { return false }
  (from, to) = (track[at], track[at + 2])
  across = to.place.x.units - from.place.x.units
  up = to.place.y.units - from.place.y.units
  to.along.units - from.along.units <= limit.units
    and across * across + up * up <= limit.units * limit.units
}
