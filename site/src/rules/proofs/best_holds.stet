// Why no plan is better than the page's. From any mark on, every plan scores at least what the
// advice for that frame says, and one that takes the advice scores just that.
part of plan

spec fn is_advice_for(shot: Shot, track: [Spot], advice: [Advice]) -> Bool {
  is_track_of(track, shot)
    and advice.size == track.size
    and every at in 0..track.size { is_cheapest(track, advice, at, shot.jump_limit, shot.gauge) }
}

spec fn takes_advice(mark: Mark, track: [Spot], advice: [Advice]) -> Bool {
  1 <= mark.frame <= track.size
    and advice.size == track.size
    and if rest_at(track, mark.frame - 1) is none {
      (mark.hold == 2) == advice[mark.frame - 1].prefers_two
    }
}

// The rules allow no hold that the advice hasn't weighed.
proof fn hold_is_weighed(plan: Plan, track: [Spot], index: Size) {
  require is_track_of(track, plan.shot) and are_on_track(plan.marks, track)
  require has_fair_holds(plan) and index < plan.marks.size

  spec mark = plan.marks[index]
  spec at = mark.frame - 1
  claim is_allowed(track, at, mark.hold, plan.shot.jump_limit)
  claim if index + 1 < plan.marks.size {
    plan.marks[index + 1].frame == mark.frame + mark.hold
  } else {
    rest_at(track, at) == track.size - at
  }

  shot = plan.shot
  key = shot.key_before(mark.frame)
  prove suits_keys(mark, shot)
  if key + 1 < shot.keys.size {
    rest_in_stretch(shot, track, key, at)
    prove every i in index + 1..plan.marks.size { plan.marks[i].frame >= mark.frame + mark.hold }
    prove every i in 0..=index { plan.marks[i].frame <= mark.frame }
    prove may_follow(mark, plan.marks[index + 1].spot, shot.jump_limit)
  } else {
    rest_at_end(shot, track, at)
  }
}

proof fn advice_is_least(plan: Plan, track: [Spot], advice: [Advice], index: Size) {
  require is_advice_for(plan.shot, track, advice) and are_on_track(plan.marks, track)
  require has_fair_holds(plan) and index < plan.marks.size
  claim score_of(advice[plan.marks[index].frame - 1].cost)
    <= score_from(plan.marks, index, plan.shot.gauge)
  decreases plan.marks.size - index

  hold_is_weighed(plan, track, index)
  prove is_cheapest(
    track,
    advice,
    plan.marks[index].frame - 1,
    plan.shot.jump_limit,
    plan.shot.gauge,
  )
  if index + 1 < plan.marks.size { advice_is_least(plan, track, advice, index + 1) }
}

proof fn advice_is_met(plan: Plan, track: [Spot], advice: [Advice], index: Size) {
  require is_advice_for(plan.shot, track, advice) and are_on_track(plan.marks, track)
  require every mark in plan.marks { takes_advice(mark, track, advice) }
  require has_fair_holds(plan) and index < plan.marks.size
  claim score_of(advice[plan.marks[index].frame - 1].cost)
    == score_from(plan.marks, index, plan.shot.gauge)
  decreases plan.marks.size - index

  hold_is_weighed(plan, track, index)
  prove is_cheapest(
    track,
    advice,
    plan.marks[index].frame - 1,
    plan.shot.jump_limit,
    plan.shot.gauge,
  )
  if index + 1 < plan.marks.size { advice_is_met(plan, track, advice, index + 1) }
}
