// Rounding the marks to her step, by the rules in README.md.
import json
import ./examples
import ./flags { flag_at, flagged, seen_move }
import ./helpers { Sketch, in_thirds, level_shot, nearest_on_scale, rounded_to, with_key_at }
import ./keying { add_key, frame_near }
import ./measure { MarkStep, Place }
import ./plan { Plan }
import ./shot { Shot }
import ./track { Spot, track_of }
import ./vector { Vector }

fn places(plan: Plan) -> Text {
  plan.marks.map(mark => "{mark.spot.place.x},{mark.spot.place.y}").join(" ")
}

fn across(plan: Plan) -> Text { plan.marks.map(mark => "{mark.spot.place.x}").join(" ") }

fn holds(plan: Plan) -> List<Int> { plan.marks.map(mark => mark.hold) }

test "marks are rounded to each step, and keep their frames and their distances along the arc" {
  (step, wanted) = each(
    (MarkStep(0.1), "100.0 103.3 106.7 110.0 113.3 116.7 120.0"),
    (MarkStep(0.5), "100.0 103.5 106.5 110.0 113.5 116.5 120.0"),
    (MarkStep(1.0), "100.0 103.0 107.0 110.0 113.0 117.0 120.0"),
  )

  plan = Plan(rounded_to(in_thirds(), step))
  expect across(plan) == wanted and flagged(plan) == []
  expect plan.marks.map(mark => Int(mark.frame)) == [1, 3, 5, 7, 9, 11, 13]
  expect plan.marks[2].spot.along == 6.7 and plan.arcs() == in_thirds().arcs()
}

test "a half goes up, whichever way the puppet is going" {
  shot = with_key_at(level_shot(9, [(1, 100.0), (9, 110.0)]), 1, 110.0, y: 94.0)
  expect places(Plan(rounded_to(shot, each(0.1, 0.5))))
    == "100.0,100.0 102.5,98.5 105.0,97.0 107.5,95.5 110.0,94.0"
  plan = Plan(rounded_to(shot, 1.0))
  expect places(plan) == "100.0,100.0 103.0,99.0 105.0,97.0 108.0,96.0 110.0,94.0"
  expect flagged(plan) == []
}

// The arc is at 102.475, which is nearer to 102.
test "a mark is rounded from its figure in tenths, and not from the arc" {
  var shot = rounded_to(level_shot(5, [(1, 100.0), (5, 109.9)]), 1.0)
  shot.jump_limit = 1.0
  expect Plan(shot).marks[1].spot.place.x == 103.0
}

test "keys keep their places, and the last pose stays to the end" {
  level = level_shot(12, [(1, 100.0), (9, 116.0)])
  shot = with_key_at(with_key_at(level, 0, 100.4, y: 100.2), 1, 116.4, y: 100.2)
  plan = Plan(rounded_to(shot, 1.0))
  expect places(plan) == "100.4,100.2 104.0,100.0 108.0,100.0 112.0,100.0 116.4,100.2"
  expect holds(plan) == [2, 2, 2, 2, 4] and flagged(plan) == []
}

test "a pause between two multiples is one mark, with no flag" {
  plan = Plan(rounded_to(level_shot(9, [(1, 100.4), (5, 100.4), (9, 108.4)]), 1.0))
  expect across(plan) == "100.4 100.4 104.0 108.4" and holds(plan) == [4, 2, 2, 1]
  expect flagged(plan) == []
}

test "a pose isn't held if rounding takes the next jump over the limit" {
  var shot = in_thirds()
  shot.jump_limit = 3.5
  expect holds(Plan(shot)) == [2, 2, 2, 2, 2, 2, 1]
  plan = Plan(rounded_to(shot, 1.0))
  expect across(plan) == "100.0 103.0 105.0 108.0 110.0 113.0 115.0 118.0 120.0"
  expect holds(plan) == [2, 1, 2, 1, 2, 1, 2, 1, 1]
}

test "a move that rounding makes too small is flagged" {
  var shot = level_shot(4, [(1, 100.0), (4, 101.8)])
  shot.jump_limit = 0.7
  expect flagged(Plan(shot)) == []
  plan = Plan(rounded_to(shot, 1.0))
  expect across(plan) == "100.0 101.0 101.0 101.8"
  expect flagged(plan) == [1, 2] and seen_move(plan, 1) == 0.0
  expect flag_at(plan, 1) == :too_small and flag_at(plan, 2) == :jolt
}

test "each frame of a move is on the nearest multiple, and nothing else changes" (sketch: Sketch) {
  shot = rounded_to(sketch.shot(shrink: each(1, 40)), each(0.1, 0.5, 1.0))
  fine = track_of(rounded_to(shot, 0.1))
  for at, spot in track_of(shot) {
    key = shot.keys.last_where(other => other.frame <= at + 1) else panic("a key is on frame 1")
    next = shot.keys.first_where(other => other.frame > at + 1) else key
    place = if key.frame == at + 1 or key.place == next.place {
      key.place
    } else {
      nearest_on_scale(fine[at].place, shot.mark_step)
    }

    expect spot == Spot { ..fine[at], place }
  }
}

// Frames 3, 4 and 5 are at 100.7, 101.0 and 101.3, and all round to 101.
test "a key is added on the arc, at the frame that's nearest on that" {
  var shot = rounded_to(level_shot(13, [(1, 100.0), (13, 104.0)]), 1.0)
  expect frame_near(shot, 0, Vector { x: 101.3, y: 100.0 }) == 5
  add_key(edit shot, 5)
  expect shot.keys[1].place == Place { x: 101.3, y: 100.0 } and shot.mark_step == 1.0
}

test "the step is saved with the shot, and no other step can be read" {
  shot = rounded_to(in_thirds(), each(0.1, 0.5, 1.0))
  text = json.encode(shot)
  expect json.try_decode<Shot>(text) == shot
  for other in ["0.3", "0", "-1", "2", "0.25", "0.54", "10", "null", "true"] {
    changed = text.replace(`"mark_step":` + "{shot.mark_step}", `"mark_step":` + other)
    expect json.try_decode<Shot>(changed) is none
  }
}

test "a straight move keeps her step, and the examples have 0.1" {
  expect examples.straight_move(rounded_to(in_thirds(), 0.5)).mark_step == 0.5
  expect examples.all().all(shot => shot.mark_step == 0.1)
}
