import ./ease { shaped }
import ./helpers { Sketch, level_shot }
import ./shot { Key, Offset, Shot }

fn flags_of(shot: Shot) -> List<Flag?> {
  plan = Plan(shot)
  List.filled_by(plan.marks.size, index => flag_at(plan, index))
}

test "a move of exactly the gauge can be set, and a tenth less can't" {
  shot = level_shot(3, [(1, 0.0), (2, 0.5), (3, 0.9)])
  expect flags_of(shot) == [none, :too_small, none]
  expect flagged(Plan(shot)) == [1] and seen_move(Plan(shot), 1) == 0.4
}

test "a pause isn't flagged, but a move that rounds away to nothing is" {
  expect flagged(Plan(level_shot(9, [(1, 5.0), (9, 5.0)]))) == []
  expect flagged(Plan(level_shot(9, [(1, 5.0), (9, 5.1)]))) == [0, 1, 2, 3]
}

test "a long way round to almost the same place is too small" {
  var shot = level_shot(2, [(1, 10.0), (2, 10.3)])
  shot.reshape_key(0, Key { ..shot.keys[0], leaving: Offset { y: 30.0 } })
  plan = Plan(shot)
  expect plan.length() > 20.0 and flag_at(plan, 0) == :too_small and seen_move(plan, 0) == 0.3
}

test "a jump over the limit is a jolt only when it comes out of a pause" {
  expect flags_of(level_shot(6, [(1, 0.0), (5, 0.0), (6, 6.1)])) == [none, :jolt, none]
  expect flags_of(level_shot(6, [(1, 0.0), (5, 0.0), (6, 6.0)])) == [none, none, none]
  expect flags_of(level_shot(3, [(1, 0.0), (2, 1.0), (3, 9.0)])) == [none, none, none]
}

test "a jump out of a pause that's over the limit only along the arc is a jolt" {
  var shot = level_shot(6, [(1, 10.0), (5, 10.0), (6, 13.0)])
  expect flags_of(shot) == [none, none, none]
  shot.reshape_key(1, Key { ..shot.keys[1], leaving: Offset { y: 30.0 } })
  expect flags_of(shot) == [none, :jolt, none]
}

test "a jolt that's a hair over the limit doesn't read as the limit itself" {
  var shot = level_shot(6, [(1, 0.0), (5, 0.0), (6, 6.0)])
  shot.reshape_key(2, Key { ..shot.keys[2], place: measure.Place { x: 6.0, y: 100.5 } })
  expect explain_flag(Plan(shot), 1) == "6.1 mm from standing still, over the jump limit"
}

test "a jump after an ease that's too slow to leave its mark is a jolt" {
  var shot = level_shot(4, [(1, 0.0), (4, 0.9)])
  shot.reshape_key(0, Key { ..shot.keys[0], ease: shaped(100, 0, 100, 0) })
  shot.jump_limit = 0.5
  expect flags_of(shot) == [:too_small, :jolt, none]
}

test "a jump that's both a jolt and too small is flagged as too small" {
  var shot = level_shot(6, [(1, 10.0), (5, 10.0), (6, 10.3)])
  shot.reshape_key(1, Key { ..shot.keys[1], leaving: Offset { y: 30.0 } })
  expect flags_of(shot) == [none, :too_small, none]
}

test "a move reads as less than the gauge just when it's flagged so" (sketch: Sketch) {
  plan = Plan(sketch.shot(shrink: each(1, 40)))
  for index in 0..plan.marks.size - 1 {
    if is_pause(plan.marks[index].spot, plan.marks[index + 1].spot) { continue }
    expect (seen_move(plan, index) < plan.shot.gauge) == (flag_at(plan, index) == :too_small)
  }
}

// The first two marks are in one place, and the second isn't a key.
test "a wait isn't a move too small, and a jump out of it is still a jolt" {
  var shot = level_shot(3, [(1, 100.0), (3, 104.0)])
  shot.jump_limit = 3.0
  shot.reshape_key(0, Key { ..shot.keys[0], ease: shaped(100, 0, 100, 0) })
  planned = Plan(shot)
  expect flagged(planned) == [0, 1] and flag_at(planned, 0) == :too_small
  (start, end) = (shot.keys[0].place, shot.keys[1].place)
  waiting = Plan.of(shot, planned.marks, moves: [:wait, :curve(start, end)])
  expect flagged(waiting) == [1] and flag_at(waiting, 1) == :jolt
}
