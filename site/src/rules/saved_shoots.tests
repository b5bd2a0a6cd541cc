// She may be in the middle of a shoot that any release saved. These write its text by hand, so that
// they don't follow a change to the page.
import codec
import json
import random
import sha256
import ./ease { shaped }
import ./flags { flagged }
import ./helpers { Sketch, level_shot, rounded_to }
import ./measure { MarkStep, Mm, Place }
import ./plan { Mark, Plan }
import ./progress { Progress }
import ./shot { Key, Limit, Offset, Shot }

fn text_of(marks: [Mark]) -> Text {
  each_mark = marks.map(
    mark => json.fill(
      `{"frame":?,"hold":?,"spot":{"place":{"x":?,"y":?},"along":?,"is_key":?}}`,
      mark.frame,
      mark.hold,
      mark.spot.place.x,
      mark.spot.place.y,
      mark.spot.along,
      mark.spot.is_key,
    )
  )
  "[{each_mark.join(",")}]"
}

fn read(shot: Shot, marks: Str?) -> Progress? {
  rest = if marks is some(text) { `,"marks":` + text } else { "" }
  json.try_decode<Progress>(`{"shot":` + json.encode(shot) + `,"marks_done":1` + rest + "}")
}

fn called_marks(progress: Progress) -> List<Mark> {
  progress.plan(Plan(level_shot(2, [(1, 0.0), (2, 800.0)]))).marks
}

// Marks that were planned by another limit stand in for those of another release.
test "a shoot calls the marks that were saved with it, however she goes on" (
  sketch: Sketch,
  other_limit: Limit,
  presses: List<Bool>,
) {
  marks = Plan(Sketch { ..sketch, limit: other_limit }.shot(shrink: 40)).marks
  var progress = read(sketch.shot(shrink: 40), text_of(marks)) else panic("it can't be read")
  expect called_marks(progress) == marks
  for is_forward in presses {
    if is_forward { progress.finish_mark(sketch.shot()) } else { progress.go_back() }
    progress = json.decode<Progress>(json.encode(progress))
    expect called_marks(progress) == marks
  }
}

test "a shoot saves its marks with the first that's taken" (sketch: Sketch) {
  var progress = Progress()
  progress.finish_mark(sketch.shot())
  expect json.encode(progress).contains(`"marks":` + text_of(Plan(sketch.shot()).marks))
}

test "saved marks can't be read if they don't add up to the frames, or miss a key" {
  shot = level_shot(7, [(1, 100.0), (4, 103.0), (7, 106.0)])
  marks = Plan(shot).marks
  [first, second, third, fourth, last] = marks else panic("there are five marks")
  expect read(shot, text_of(marks)) is not none
  damaged = each(
    "[]",
    text_of([first, second, third, fourth]),
    text_of([first, third, fourth, last]),
    text_of([first, second, third, fourth, Mark { ..last, hold: 2 }]),
    text_of([Mark { ..first, hold: 1 }, Mark { ..second, hold: 2 }, third, fourth, last]),
    text_of([first, Mark { ..second, hold: 3 }, fourth, last]),
    text_of(marks).replace("103.0", "103.1"),
    text_of(marks).replace("true", "false"),
    text_of(marks).replace(`"hold":2`, `"hold":9223372036854775807`),
    text_of(marks).replace(`"along":2.0`, `"along":-922337203685477580.0`),
  )
  expect read(shot, damaged) is none
}

test "a shoot can be carried on, whether it was saved with its marks or without" {
  shot = level_shot(5, [(1, 100.0), (5, 104.0)])
  saved: Text? = each(none, some(text_of(Plan(shot).marks)))
  var progress = read(shot, saved) else panic("it can't be read")
  progress.carry_on(Plan(level_shot(5, [(1, 100.0), (5, 108.0)])))
  expect called_marks(progress).map(mark => mark.spot.place.x) == [100.0, 104.0, 108.0]
}

test "saved moves can't be read unless they join the marks, and each wait goes nowhere" {
  shot = level_shot(4, [(1, 100.0), (2, 100.0), (3, 110.0)])
  start = text_of(Plan(shot).marks) + `,"carried_from":2,"moves":`
  curve = `{"curve":[{"x":103.0,"y":100.0},{"x":107.0,"y":100.0}]}`
  expect read(shot, start + `["wait",` + curve + "]")?.carried_from == 2
  expect read(shot, start + each("[]", `["wait"]`, `["wait","wait"]`)) is none
}

// It has curves, eases, pauses, cut eases and stretches on ones, or else is straight and even,
// where ways to place the holds often tie.
fn drawn_shot(edit dice: random.Rng) -> Shot {
  is_plain = dice.below(3) == 0
  var keys = List<Key>(), frame = 1, place = Place { x: 100.0, y: 100.0 }
  for _ in 0..4 {
    var key = Key { frame, place, is_on_ones: dice.below(6) == 0 }
    if not is_plain {
      key.leaving = Offset { x: Mm.units(dice.below(200) - 100), y: Mm.units(dice.below(100)) }
      key.arriving = Offset { x: Mm.units(dice.below(200) - 100), y: Mm.units(dice.below(100)) }
      key.ease = shaped(dice.below(101), dice.below(101), dice.below(101), dice.below(101))
      if dice.below(4) == 0 { key.ease = key.ease.split(0.4).0 }
    }

    keys.push(key)
    frame += 1 + dice.below(12)
    place.x += Mm.units(dice.below(5) * 60)
  }

  var shot = Shot.of(frame, keys) else panic("the keys are in order")
  (shot.jump_limit, shot.gauge) = (Mm.units(10 + dice.below(80)), Mm.units(1 + dice.below(20)))
  shot
}

// The first release saved no marks, so its shoots are planned again when they're opened. If you
// change how marks are placed, keep the old way for these shoots. Never change the digest.
test "shoots that were saved without marks have those that the first release gave them" {
  var dice = random.new(1), all_marks = ""
  for _ in 0..300 {
    progress = read(drawn_shot(edit dice), none) else panic("it can't be read")
    all_marks += text_of(called_marks(progress))
  }

  expect codec.hex(sha256.sha256(all_marks))
    == "1dad6dad3ccac7a5467c72b24c3dd9553611dc020f077b0ef47bc25efdd8ec5a"
}

// Moves the later keys a little way across, or leaves them.
fn shift_keys(edit shot: Shot, edit dice: random.Rng) {
  for index in 1 + dice.below(2)..4 {
    key = copy shot.keys[index]
    place = Place { x: key.place.x + Mm.units(dice.below(3) * 17), y: key.place.y }
    shot.reshape_key(index, Key { ..key, place })
  }
}

// The digest is from the last release that had no step.
test "at a step of 0.1, carrying on gives the marks, flags and refusals that it always did" {
  var dice = random.new(2), all_marks = ""
  for _ in 0..300 {
    var shot = drawn_shot(edit dice), progress = Progress()
    for _ in 0..=dice.below(5) { progress.finish_mark(shot) }

    shift_keys(edit shot, edit dice)
    progress.carry_on(Plan(shot))
    plan = progress.plan(Plan(shot))
    all_marks += text_of(plan.marks) + json.encode(flagged(plan))
  }

  expect codec.hex(sha256.sha256(all_marks))
    == "e52ce7b2e1f333572c270cb4275c06264e3b9fe9ea7efbb4aacda53c213086d3"
}

// Unlike the digests above, this one takes in the drawn moves and the rigs.
test "at every step, a shoot that's carried on is saved with the text that it always had" {
  var dice = random.new(3), all_saves = ""
  steps: List<MarkStep> = [0.1, 0.5, 1.0]
  for _ in 0..100 {
    var shot = rounded_to(drawn_shot(edit dice), steps[dice.below(3)]), progress = Progress()
    for _ in 0..3 {
      for _ in 0..=dice.below(3) { progress.finish_mark(shot) }

      shift_keys(edit shot, edit dice)
      shot.mark_step = steps[dice.below(3)]
      progress.carry_on(Plan(shot))
      all_saves += json.encode(progress)
    }
  }

  expect codec.hex(sha256.sha256(all_saves))
    == "9f437d2c354c0c7e2e79d34d43c284c91ccf6afb79f93bb504a7bc7556e130e4"
}
