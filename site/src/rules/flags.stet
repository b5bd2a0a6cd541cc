// The moves that she should look at before she shoots. A flag is on the mark that a move leaves.
import ./measure { Mm }
import ./plan { Mark, Plan }
import ./shot { Limit, Shot }
import ./track { is_below, is_pause, is_within }

// A jolt is a jump past her limit from standing still. Her own keys ask for it, and the plan may
// not move those, so it says so.
pub type Flag = too_small | jolt

pub fn flag_at(plan: Plan, index: Size) -> Flag? {
  require index < plan.marks.size

  // A move is flagged as too small exactly when it's less than the gauge can show, unless she
  // means the puppet to stay.
  claim (result == :too_small)
    == (plan.marks.get(index + 1) is some(next)
      and not asks_for_pause(plan.shot, plan.marks[index], next)
      and not plan.waits_after(index)
      and is_shorter(plan.marks[index], next, plan.shot.gauge))

  // Any other move is a jolt exactly when it follows two marks in one place, and is over her limit.
  claim (result == :jolt)
    == (plan.marks.get(index + 1) is some(next)
      and index > 0
      and plan.marks[index - 1].spot.place == plan.marks[index].spot.place
      and is_longer(plan.marks[index], next, plan.shot.jump_limit)
      and not is_shorter(plan.marks[index], next, plan.shot.gauge))

  // She's never told, with no warning, to move the puppet by less than that.
  claim if plan.marks.get(index + 1) is some(next) and result is none {
    mark = plan.marks[index]
    mark.spot.place == next.spot.place or not is_shorter(mark, next, plan.shot.gauge)
  }

  // Nor does the puppet stay in one place for two frames, whether as one mark or two, and then jump
  // past her limit, with neither a flag nor a warning.
  claim if plan.marks.get(index + 1) is some(next) and result is none {
    mark = plan.marks[index]
    has_stayed =
      mark.hold > 1 or (index > 0 and plan.marks[index - 1].spot.place == mark.spot.place)
    is_overheld(plan, index) or not (has_stayed and is_longer(mark, next, plan.shot.jump_limit))
  }

  mark = plan.marks[index]
  next = try plan.marks.get(index + 1)
  if is_pause(mark.spot, next.spot) or plan.waits_after(index) { return none }
  if is_below(mark.spot, next.spot, plan.shot.gauge) { return :too_small }
  has_stood = index > 0 and plan.marks[index - 1].spot.place == mark.spot.place
  if has_stood and not is_within(mark.spot, next.spot, plan.shot.jump_limit) { return :jolt }
  none
}

// Whether a mark is held before a jump that's over the limit, which only a shoot's can be. This is
// apart from its flag, so that neither hides the other.
pub fn is_overheld(plan: Plan, index: Size) -> Bool {
  require index < plan.marks.size
  claim result
    == (plan.marks.get(index + 1) is some(next)
      and plan.marks[index].hold > 1
      and is_longer(plan.marks[index], next, plan.shot.jump_limit))

  mark = plan.marks[index]
  next = plan.marks.get(index + 1) else return false
  mark.hold > 1 and not is_within(mark.spot, next.spot, plan.shot.jump_limit)
}

// She has keys on the frames of both marks, and they're in one place. This goes by her own keys,
// and shares nothing with is_pause.
spec fn asks_for_pause(shot: Shot, from: Mark, to: Mark) -> Bool {
  any first in shot.keys {
    first.frame == from.frame
      and any second in shot.keys { second.frame == to.frame and second.place == first.place }
  }
}

spec fn squared_gap(from: Mark, to: Mark) -> Int {
  across = to.spot.place.x.units - from.spot.place.x.units
  up = to.spot.place.y.units - from.spot.place.y.units
  across * across + up * up
}

spec fn is_shorter(from: Mark, to: Mark, length: Mm) -> Bool {
  to.spot.along.units - from.spot.along.units < length.units
    or squared_gap(from, to) < length.units * length.units
}

spec fn is_longer(from: Mark, to: Mark, length: Mm) -> Bool {
  to.spot.along.units - from.spot.along.units > length.units
    or squared_gap(from, to) > length.units * length.units
}

// The indexes of the marks that have a flag, in order.
pub fn flagged(plan: Plan) -> List<Int> {
  claim every index in 0..plan.marks.size {
    result.has(index) == (flag_at(plan, index) is not none)
  }

  List
    .filled_by(plan.marks.size, index => Int(index))
    .filter(index => flag_at(plan, index) is not none)
}

// The end of a sentence that says why a move is flagged.
pub fn explain_flag(plan: Plan, index: Size) -> Text? {
  require index < plan.marks.size
  claim (result is none) == (flag_at(plan, index) is none)

  match try flag_at(plan, index) {
    :too_small => "only {seen_move(plan, index)} mm, and the gauge needs {plan.shot.gauge}"
    :jolt => "{jump_after(plan, index)} mm from standing still, over the jump limit"
  }
}

// How far the gauge sees the puppet go from a mark to the next. It's rounded down, so that a move
// that's too small never reads as large enough.
pub fn seen_move(plan: Plan, index: Size) -> Mm {
  require index + 1 < plan.marks.size

  // It's the longest length that the move isn't shorter than.
  claim every length: Limit {
    (result < length) == is_shorter(plan.marks[index], plan.marks[index + 1], length)
  }

  (from, to) = (plan.marks[index].spot, plan.marks[index + 1].spot)
  min(Mm.units(from.place.squared_gap(to.place).isqrt()), to.along - from.along)
}

// How far the puppet jumps from a mark to the next, with the straight line rounded up.
pub fn jump_after(plan: Plan, index: Size) -> Mm {
  require index + 1 < plan.marks.size

  // It reads as over a limit exactly when the move is.
  claim every length: Limit {
    (result > length) == is_longer(plan.marks[index], plan.marks[index + 1], length)
  }

  (from, to) = (plan.marks[index].spot, plan.marks[index + 1].spot)
  squared = from.place.squared_gap(to.place)
  straight = if squared == 0 { 0 } else { (squared - 1).isqrt() + 1 }
  max(Mm.units(straight), to.along - from.along)
}
