import ./exposures { exposures_of }
import ./flags { flagged, is_overheld }
import ./helpers { Sketch, in_thirds, level_shot, rounded_to, simple_shot, with_key_at }
import ./shot { Key, Limit }
import ./track

// A pause, a jump of 5 mm and then a move of 3 mm, with no frame that could be held.
fn with_limits(jump_limit: Limit, gauge: Limit) -> Shot {
  var shot = level_shot(6, [(1, 0.0), (4, 0.0), (5, 5.0), (6, 8.0)])
  (shot.jump_limit, shot.gauge) = (jump_limit, gauge)
  shot
}

fn begun_with(shot: Shot) -> Progress {
  var progress = Progress()
  progress.finish_mark(shot)
  progress
}

test "a new limit or gauge is a change just if it changes a flag" {
  progress = begun_with(with_limits(6.0, 1.0))
  expect progress.change(Plan(with_limits(5.0, 3.0))) is none
  expect progress.change(Plan(with_limits(4.9, 1.0))) == :flags
  expect progress.change(Plan(with_limits(6.0, 3.1))) == :flags
  expect flagged(progress.plan(Plan(with_limits(4.9, 3.1)))) == [1, 2]
}

test "putting a stretch on ones is no change, if it had no holds" {
  var shot = level_shot(5, [(1, 0.0), (5, 40.0)])
  progress = begun_with(shot)
  shot.reshape_key(0, Key { ..shot.keys[0], is_on_ones: true })
  expect progress.change(Plan(shot)) is none
}

test "the plan has other marks just if its list is different" (sketch: Sketch, other: Key) {
  var shot = sketch.shot()
  before = Plan(shot)
  key = copy shot.keys[0]
  shot.reshape_key(
    0,
    each(
      Key { ..key, is_on_ones: not key.is_on_ones },
      Key { ..key, is_corner: not key.is_corner },
      Key { ..key, ease: other.ease },
      Key { ..key, arriving: other.arriving },
      Key { ..key, leaving: other.leaving },
      Key { ..key, place: other.place },
    ),
  )
  expect (begun_with(before.shot).change(Plan(shot)) == :marks)
    == (exposures_of(before) != exposures_of(Plan(shot)))
}

test "with another shot open, the marks are flagged by the coarser gauge" {
  progress = begun_with(with_limits(6.0, 3.1))
  var other = level_shot(2, [(1, 0.0), (2, 50.0)])
  expect progress.change(Plan(other)) == :marks and flagged(progress.plan(Plan(other))) == [2]
  other.gauge = 5.1
  expect flagged(progress.plan(Plan(other))) == [1, 2]
}

test "a hold has a warning just if its jump is over either limit, whatever is open" (
  hers: Sketch,
  open: Sketch,
) {
  plan = begun_with(hers.shot(shrink: 40)).plan(Plan(open.shot()))
  if plan.marks == Plan(open.shot()).marks { return }
  for index in 1..plan.marks.size {
    (from, to) = (plan.marks[index - 1], plan.marks[index])
    is_short = track.is_within(from.spot, to.spot, min(hers.limit, open.limit))
    expect is_overheld(plan, index - 1) == (from.hold > 1 and not is_short)
  }
}

test "a shoot that was saved with too many marks done goes back from its last" {
  text = json.encode(begun_with(with_limits(6.0, 1.0)))
  var progress = json.decode<Progress>(text.replace(`"marks_done":1`, `"marks_done":99`))
  progress.go_back()
  expect progress.marks_done == 3
}

fn with_taken(count: Int) -> Progress {
  var progress = Progress()
  for _ in 0..count { progress.finish_mark(simple_shot()) }

  progress
}

test "carrying on gives the shoot what was offered, until the plan or the rig changes again" {
  var progress = with_taken(2), shot = with_key_at(simple_shot(), 1, 122.0)
  (shot.title, shot.jump_limit) = ("Later", 7.0)
  expect progress.offer(Plan(simple_shot())) is none and Progress().offer(Plan(shot)) is none
  some(:ready(offered)) = progress.offer(Plan(shot)) else panic("it's offered")
  progress.carry_on(Plan(shot))
  progress = json.decode<Progress>(json.encode(progress))
  expect progress.plan(Plan(shot)) == offered and offered.shot == shot
  expect progress.marks_done == 2 and progress.carried_from == 5
  shot.title = "Later still"
  expect progress.change(Plan(shot)) is none and progress.offer(Plan(shot)) is none
  shot.gauge = 6.0
  expect progress.change(Plan(shot)) == :marks and progress.offer(Plan(shot)) is some(:ready(_))
  for _ in offered.marks { progress.finish_mark(shot) }

  expect progress.change(Plan(shot)) == :flags and progress.offer(Plan(shot)) is none
  expect progress.change(Plan(simple_shot())) == :marks
}

test "marks that she has gone back over aren't taken, and going back doesn't reverse carrying on" {
  var progress = with_taken(3)
  latest = Plan(with_key_at(simple_shot(), 1, 122.0))
  progress.go_back()
  progress.carry_on(latest)
  marks = progress.plan(latest).marks
  expect marks[2].spot.place.x == 110.0
  for _ in 0..3 { progress.go_back() }

  expect progress.plan(latest).marks == marks and progress.carried_from == 5
  progress.carry_on(Plan(simple_shot()))
  expect progress.plan(latest) == Plan(simple_shot()) and progress.carried_from == 1
}

test "a refusal to carry on changes nothing" {
  var progress = with_taken(5)
  latest = Plan(with_key_at(simple_shot(), 1, 117.0))
  expect progress.offer(latest) is some(:refused(:other_keys(9, _)))
  progress.carry_on(latest)
  expect progress == with_taken(5)
}

test "a shoot that was saved with too many marks done carries on from its last" {
  var progress = json.decode<Progress>(json.encode(with_taken(9)).replace(`done":9`, `done":99`))
  progress.carry_on(Plan(level_shot(20, [(1, 100.0), (9, 116.0), (13, 156.0)])))
  expect progress.marks_done == 9 and progress.carried_from == 16
}

test "a shoot is unbegun, begun with her first mark, and then carried on" {
  expect Progress().state() is :unbegun and with_taken(1).state() is :begun(_, _)
  var progress = with_taken(2)
  progress.carry_on(Plan(with_key_at(simple_shot(), 1, 122.0)))
  expect progress.state() is :carried_on(_, _)
}

test "a shoot that was saved without marks is a begun one once it has kept them" {
  var progress = Progress { shot: simple_shot(), marks_done: 1 }
  expect progress.state() is :saved_without_marks(_)
  progress.keep_marks()
  expect progress == with_taken(1)
}

test "a shoot's marks are out of date for another plan or rig, but not for the plan that it follows" {
  var progress = with_taken(2), shot = with_key_at(simple_shot(), 1, 122.0)
  expect Progress().standing(Plan(shot)) == :same_marks
  expect progress.standing(Plan(simple_shot())) == :same_marks
  expect progress.standing(Plan(shot)) == :other_plan
  progress.carry_on(Plan(shot))
  expect progress.standing(Plan(shot)) == :same_plan
  expect progress.standing(Plan(simple_shot())) == :other_plan
  shot.gauge = 1.0
  expect progress.standing(Plan(shot)) == :other_rig
}

type Deed = shoot | back | accept | switch_step | switch_limit | switch_gauge | switch_key

// This is spelled out apart from `Shot.rig`, which the test below checks too.
fn rig(shot: Shot) -> Text { "{shot.mark_step} {shot.jump_limit} {shot.gauge}" }

// With B at 124, none of these settings changes the open plan's marks.
test "whatever she does, there's an offer just if the plan or a mark that's left is out of date" (
  deeds: [Deed; 16],
) {
  var progress = begun_with(in_thirds()), shot = with_key_at(in_thirds(), 1, 124.0)
  var accepted = Plan(in_thirds()), rigs = List.filled(7, rig(shot))
  for deed in [Deed.shoot, Deed.accept] + deeds[..] {
    match deed {
      :shoot => progress.finish_mark(shot)
      :back => progress.go_back()
      :accept => if progress.offer(Plan(shot)) is some(:ready(offered)) {
        rigs.truncate(progress.marks_done)
        rigs.grow_by(offered.marks.size - rigs.size, rig(shot))
        accepted = Plan(shot)
        progress.carry_on(accepted)
      }
      :switch_step => shot.mark_step = if shot.mark_step == 0.1 { 1.0 } else { 0.1 }
      :switch_limit => shot.jump_limit = if shot.jump_limit == 6.0 { 4.0 } else { 6.0 }
      :switch_gauge => shot.gauge = if shot.gauge == 0.5 { 5.0 } else { 0.5 }
      :switch_key =>
        shot = with_key_at(shot, 1, if shot.keys[1].place.x == 124.0 { 120.0 } else { 124.0 })
    }

    progress = json.decode<Progress>(json.encode(progress))
    latest = Plan(shot)
    is_outdated =
      accepted.marks != latest.marks or rigs[progress.marks_done..].any(made => made != rig(shot))
    expect (progress.offer(latest) is not none)
      == (is_outdated and progress.plan(latest).marks != latest.marks)
  }
}

test "going back over a mark that was made for her old step brings the offer again" {
  moved = with_key_at(in_thirds(), 1, 124.0)
  latest = Plan(rounded_to(moved, 1.0))
  var progress = begun_with(in_thirds())
  progress.finish_mark(moved)
  progress.carry_on(Plan(moved))
  progress.finish_mark(moved)
  progress.carry_on(latest)
  expect progress.offer(latest) is none
  progress.go_back()
  expect progress.plan(latest).marks[2].spot.place.x == 107.4
  progress.carry_on(latest)
  expect progress.plan(latest).marks[2].spot.place.x == 107.0 and progress.offer(latest) is none
}

test "a carried shoot that was saved with no rigs keeps its marks, and goes by its shot's" {
  moved = with_key_at(simple_shot(), 1, 124.0)
  var progress = with_taken(2)
  progress.carry_on(Plan(moved))
  older = json.decode<Progress>(json.encode(progress).cut_text(`,"taken_rigs"`).0 + "}")
  expect older.taken_rigs is none and older.plan(Plan(moved)) == progress.plan(Plan(moved))
  latest = Plan(rounded_to(moved, 1.0))
  expect older.offer(Plan(moved)) is none and older.standing(latest) == :other_rig
  expect older.offer(latest) is some(:ready(_))
}
