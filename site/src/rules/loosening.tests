import ./flags { flagged }
import ./helpers { Sketch, level_shot }

test "loosening clears the flags, and keeps most of the ease" {
  var shot = level_shot(25, [(1, 0.0), (25, 40.0)])
  shot.gauge = 1.0
  shot.reshape_key(0, Key { ..shot.keys[0], ease: ease.shaped(33, 0, 67, 100) })
  expect flagged(Plan(shot)).size == 2
  looser = loosened(shot, 0) else panic("even moves are over 3 mm")
  shot.reshape_key(0, Key { ..shot.keys[0], ease: looser })
  expect flagged(Plan(shot)) == [] and 0 < looser.leaving.distance < 6
}

test "no ease helps a stretch that's too short for its frames" {
  expect loosened(level_shot(25, [(1, 0.0), (25, 2.0)]), 0) is none
}

test "an ease that's offered leaves no move in its stretch too small" (sketch: Sketch, pick: u8) {
  var shot = sketch.shot(shrink: each(1, 40))
  index = Int(pick) % (shot.keys.size - 1)
  looser = loosened(shot, index) else return
  shot.reshape_key(index, Key { ..shot.keys[index], ease: looser })
  plan = Plan(shot)
  for at, mark in plan.marks {
    if shot.key_before(mark.frame) == index { expect flag_at(plan, at) != :too_small }
  }
}
