import ./exposures { exposures_of }
import ./flags { flagged, is_overheld }
import ./helpers { Sketch, level_shot }
import ./shot { Key, Limit }
import ./track

// A pause, a jump of 5 mm and then a step of 3 mm, with no frame that could be held.
fn with_limits(jump_limit: Limit, gauge: Limit) -> Shot {
  var shot = level_shot(6, [(1, 0.0), (4, 0.0), (5, 5.0), (6, 8.0)])
  (shot.jump_limit, shot.gauge) = (jump_limit, gauge)
  shot
}

fn begun_with(shot: Shot) -> Progress {
  var progress = Progress()
  progress.finish_mark(shot)
  progress
}

test "a new limit or gauge is a change just if it changes a flag" {
  progress = begun_with(with_limits(6.0, 1.0))
  expect progress.change(Plan(with_limits(5.0, 3.0))) is none
  expect progress.change(Plan(with_limits(4.9, 1.0))) == :flags
  expect progress.change(Plan(with_limits(6.0, 3.1))) == :flags
  expect flagged(progress.plan(Plan(with_limits(4.9, 3.1)))) == [1, 2]
}

test "putting a stretch on ones is no change, if it had no holds" {
  var shot = level_shot(5, [(1, 0.0), (5, 40.0)])
  progress = begun_with(shot)
  shot.reshape_key(0, Key { ..shot.keys[0], is_on_ones: true })
  expect progress.change(Plan(shot)) is none
}

test "the plan has other marks just if its list is different" (sketch: Sketch, other: Key) {
  var shot = sketch.shot()
  before = Plan(shot)
  key = copy shot.keys[0]
  shot.reshape_key(
    0,
    each(
      Key { ..key, is_on_ones: not key.is_on_ones },
      Key { ..key, is_corner: not key.is_corner },
      Key { ..key, ease: other.ease },
      Key { ..key, arriving: other.arriving },
      Key { ..key, leaving: other.leaving },
      Key { ..key, place: other.place },
    ),
  )
  expect (begun_with(before.shot).change(Plan(shot)) == :marks)
    == (exposures_of(before) != exposures_of(Plan(shot)))
}

test "with another shot open, the marks are flagged by the coarser gauge" {
  progress = begun_with(with_limits(6.0, 3.1))
  var other = level_shot(2, [(1, 0.0), (2, 50.0)])
  expect progress.change(Plan(other)) == :marks and flagged(progress.plan(Plan(other))) == [2]
  other.gauge = 5.1
  expect flagged(progress.plan(Plan(other))) == [1, 2]
}

test "a hold has a warning just if its jump is over either limit, whatever is open" (
  hers: Sketch,
  open: Sketch,
) {
  plan = begun_with(hers.shot(shrink: 40)).plan(Plan(open.shot()))
  if plan.marks == Plan(open.shot()).marks { return }
  for index in 1..plan.marks.size {
    (from, to) = (plan.marks[index - 1], plan.marks[index])
    is_short = track.is_within(from.spot, to.spot, min(hers.limit, open.limit))
    expect is_overheld(plan, index - 1) == (from.hold > 1 and not is_short)
  }
}

test "a shoot that was saved with too many marks done goes back from its last" {
  text = json.encode(begun_with(with_limits(6.0, 1.0)))
  var progress = json.decode<Progress>(text.replace(`"marks_done":1`, `"marks_done":99`))
  progress.go_back()
  expect progress.marks_done == 3
}
