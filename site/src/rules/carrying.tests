import ./ease { Preset }
import ./flags { flag_at, flagged }
import ./helpers { in_thirds, level_shot, rounded_to, simple_shot, with_key_at }
import ./shot { Key, Offset }

fn limited(take shot: Shot, limit: Limit) -> Shot {
  shot.jump_limit = limit
  shot
}

fn after(taken: Size, latest: Shot) -> Plan { carried_on(Plan(simple_shot()), taken, latest) }

// Each mark's place across, and its hold.
fn marks_of(plan: Plan) -> Text {
  plan.marks.map(mark => "{mark.spot.place.x}×{mark.hold}").join(" ")
}

test "the taken marks stay, and the rest close the gap by the next key" {
  plan = after(2, with_key_at(simple_shot(), 1, 122.0))
  expect marks_of(plan) == "100.0×2 104.0×2 110.0×2 116.0×2 122.0×1 130.5×1 139.0×1 147.5×1 156.0×3"
  expect jump_after(plan, 1) == 6.0 and flagged(plan) == []
}

test "the join moves to a hold's second frame if the first jump would be too long" {
  plan = after(2, limited(simple_shot(), 3.0))
  expect marks_of(plan)
    == "100.0×2 104.0×2 106.4×1 108.8×1 111.2×1 113.6×1 116.0×1 126.0×1 136.0×1 146.0×1 156.0×3"
  expect is_overheld(plan, 0) and not is_overheld(plan, 1)
  expect after(2, limited(simple_shot(), 4.0)).marks == Plan(simple_shot()).marks
}

test "a held mark is refused a first jump that's still too long, and a single frame isn't" {
  expect after(2, limited(simple_shot(), 2.0)) fails Refusal.long_jump(2, 2.4, 2.0)
  expect jump_after(after(2, limited(simple_shot(), 2.4)), 1) == 2.4
  expect jump_after(after(5, with_key_at(simple_shot(), 2, 516.0)), 4) == 100.0
  expect after(9, level_shot(16, [
    (1, 100.0), (9, 116.0), (13, 156.0), (16, 163.0),
  ])) fails Refusal.long_jump(9, 7.0, 6.0)
}

test "distances go on along the bent arc" {
  marks = after(2, with_key_at(simple_shot(), 1, 116.0, y: 112.0)).marks[2..5]
  expect marks.map(
    mark => "{mark.frame}: {mark.spot.place.x} {mark.spot.place.y} {mark.spot.along}"
  ) == ["5: 108.0 104.0 9.7", "7: 112.0 108.0 15.3", "9: 116.0 112.0 21.0"]
}

test "the gap is shared by distance, and not by time" {
  var shot = simple_shot()
  shot.reshape_key(0, Key { ..shot.keys[0], ease: Preset.slow_in.ease })
  expect marks_of(after(2, shot)).starts_with("100.0×2 104.0×2 109.8×2 114.0×2 116.0×1")
}

test "with no gap, or with nothing taken, the marks are just the open plan's" {
  longer = level_shot(20, [(1, 100.0), (9, 116.0), (17, 156.0)])
  expect after(3, longer).marks == Plan(longer).marks and Plan(longer).marks.size == 13
  other = level_shot(4, [(1, 300.0), (3, 310.0)])
  expect after(0, other) == Plan(other)
}

test "carrying on is refused at the earliest taken frame whose key differs" {
  key_b = Place { x: 116.0, y: 100.0 }
  expect after(5, with_key_at(simple_shot(), 1, 117.0)) fails Refusal.other_keys(9, key_b)
  expect after(5, level_shot(15, [(1, 100.0), (13, 156.0)])) fails Refusal.other_keys(9, key_b)
  expect after(5, level_shot(15, [(1, 100.0), (10, 116.0)])) fails Refusal.other_keys(9, key_b)
  expect after(
    each(2, 5),
    level_shot(15, [(1, 100.0), (4, 116.0), (13, 156.0)]),
  ) fails Refusal.other_keys(4, none)
}

test "a plan with no frame left is refused before anything else" {
  expect after(9, level_shot(14, [
    (1, 100.0), (9, 116.0), (13, 156.0),
  ])) fails Refusal.no_frame_left(15, 14)
  expect after(9, with_key_at(simple_shot(), 0, 90.0)) fails Refusal.no_frame_left(15, 15)
  expect after(2, limited(with_key_at(simple_shot(), 0, 90.0), 0.1)) fails Refusal.other_keys(
    1,
    Place { x: 100.0, y: 100.0 },
  )
}

test "a finished shoot can wait for longer, or go on to another key" {
  waiting = after(9, level_shot(20, [(1, 100.0), (9, 116.0), (13, 156.0)]))
  expect marks_of(waiting).ends_with(" 146.0×1 156.0×3 156.0×5") and flagged(waiting) == []
  going = after(9, level_shot(20, [(1, 100.0), (9, 116.0), (13, 156.0), (20, 163.0)]))
  expect marks_of(going).ends_with(" 156.0×3 157.4×2 160.2×2 163.0×1")
}

test "with no key left, the puppet waits where it stands, which needn't be a key" {
  plan = after(6, level_shot(15, [(1, 100.0), (9, 116.0)]))
  expect marks_of(plan).ends_with(" 116.0×1 126.0×1 126.0×5") and flagged(plan) == []
}

fn pausing(until: Frame) -> Shot { level_shot(8, [(1, 100.0), (until, 100.0), (8, 108.0)]) }

test "a longer pause is one more mark, with no flag" {
  plan = carried_on(Plan(pausing(4)), 1, pausing(6))
  expect marks_of(plan) == "100.0×3 100.0×2 100.0×1 104.0×1 108.0×1" and flagged(plan) == []
}

test "a pause somewhere else is reached frame by frame" {
  expect marks_of(after(2, with_key_at(simple_shot(), 1, 100.0)))
    .starts_with("100.0×2 104.0×2 102.7×2 101.3×2 100.0×1")
}

test "a wait that's taken stays unflagged when its pause has gone" {
  waited = carried_on(Plan(pausing(4)), 1, pausing(6))
  plan = carried_on(waited, 2, with_key_at(pausing(6), 1, 103.0))
  expect marks_of(plan) == "100.0×3 100.0×2 103.0×2 108.0×1" and flagged(plan) == []
}

test "a first move is flagged like any other, and only a pause or the end makes a wait" {
  waited = carried_on(Plan(pausing(4)), 1, pausing(5))
  expect flag_at(carried_on(waited, 2, with_key_at(pausing(5), 1, 110.0)), 1) == :jolt
  stalled = after(2, with_key_at(simple_shot(), 1, 104.0))
  expect flagged(stalled).map(index => "{index} {flag_at(stalled, index)?.name else ""}")
    == ["1 too_small", "2 too_small", "3 too_small", "4 jolt"]
}

test "she can carry on from marks that were carried on" {
  var latest = with_key_at(simple_shot(), 1, 112.0)
  latest.gauge = 1.5
  plan = carried_on(after(2, with_key_at(simple_shot(), 1, 122.0)), 3, latest)
  expect marks_of(plan).starts_with("100.0×2 104.0×2 110.0×2 111.0×2 112.0×1")
  expect flagged(plan) == [2, 3]
}

// Kept on ones, the same bend has a mark in the middle of each move that follows a hold.
test "the drawn arc follows the bend between its marks" {
  var arch = limited(simple_shot(), 100.0)
  arch.reshape_key(0, Key { ..arch.keys[0], leaving: Offset { y: 60.0 } })
  arcs = after(2, arch).arcs()
  arch.reshape_key(0, Key { ..arch.keys[0], is_on_ones: true })
  on_ones = after(2, arch).marks
  for (arc, mark) in [(arcs[2], on_ones[3]), (arcs[3], on_ones[5])] {
    point = mark.spot.place.point()
    expect (arc.at(arc.nearest(point)) - point).length() < 0.3
  }
}

fn on_whole_mm() -> Shot { rounded_to(in_thirds(), 1.0) }

test "the new marks are worked out in tenths, and then rounded to the open plan's step" {
  latest = with_key_at(on_whole_mm(), 1, 124.0)
  plan = carried_on(Plan(on_whole_mm()), 2, latest)
  expect marks_of(plan) == "100.0×2 103.0×2 107.0×2 111.0×2 116.0×2 120.0×2 124.0×1"
  expect plan.marks[2].spot.along == 7.5 and flagged(plan) == []
  expect marks_of(carried_on(Plan(on_whole_mm()), 2, rounded_to(latest, 0.1)))
    == "100.0×2 103.0×2 107.2×2 111.4×2 115.6×2 119.8×2 124.0×1"
}

// A gap of 0.3 would put mark 3 at 106.4, which rounds down.
test "a puppet that's on the open plan's rounded place has no gap" {
  longer = rounded_to(level_shot(16, [(1, 100.0), (13, 120.0)]), 1.0)
  expect carried_on(Plan(on_whole_mm()), each(1..=6), longer).marks == Plan(longer).marks
}

test "a puppet that's off the rounded place one way has its whole gap, from the place in tenths" {
  plan = carried_on(Plan(on_whole_mm()), 2, with_key_at(on_whole_mm(), 1, 120.0, y: 112.0))
  expect plan.marks[2].spot.place == Place { x: 106.0, y: 102.0 }
}

test "marks that were taken in tenths aren't rounded, and nor is a wait at one" {
  expect marks_of(carried_on(Plan(in_thirds()), 2, on_whole_mm()))
    == "100.0×2 103.3×2 107.0×2 110.0×2 113.0×2 117.0×2 120.0×1"
  shoot = Plan(level_shot(8, [(1, 100.0), (2, 101.0), (8, 111.0)]))
  plan = carried_on(shoot, 3, rounded_to(level_shot(9, [(1, 100.0), (2, 101.0)]), 1.0))
  expect marks_of(plan) == "100.0×1 101.0×2 104.3×2 104.3×4" and flagged(plan) == []
}

test "a longer pause isn't rounded, but the way to a pause somewhere else is" {
  shoot = Plan(level_shot(8, [(1, 100.4), (4, 100.4), (8, 108.4)]))
  longer = rounded_to(level_shot(8, [(1, 100.4), (6, 100.4), (8, 108.4)]), 1.0)
  expect marks_of(carried_on(shoot, 1, longer)) == "100.4×3 100.4×2 100.4×1 104.0×1 108.4×1"
  expect marks_of(after(2, rounded_to(with_key_at(simple_shot(), 1, 100.0), 1.0)))
    .starts_with("100.0×2 104.0×2 103.0×2 101.0×2 100.0×1")
}

// From a join on frame 3, the first jump is 3.4 in tenths, but 3.7 to the rounded mark at 107.
test "the join and the third refusal go by the rounded jump" {
  shoot = Plan(in_thirds())
  expect jump_after(carried_on(shoot, 2, limited(in_thirds(), 3.5)), 1) == 3.4
  expect jump_after(carried_on(shoot, 2, limited(on_whole_mm(), 3.5)), 1) == 1.9
  further = limited(with_key_at(on_whole_mm(), 1, 126.0), 2.6)
  expect jump_after(carried_on(shoot, 2, rounded_to(further, 0.1)), 1) == 2.5
  expect carried_on(shoot, 2, further) fails Refusal.long_jump(2, 2.7, 2.6)
}

test "moves to a key that's just where the puppet stands are flagged at every step" {
  latest = rounded_to(with_key_at(in_thirds(), 1, 103.3), each(0.1, 0.5, 1.0))
  expect flagged(carried_on(Plan(in_thirds()), 2, latest)) == [1, 2, 3, 4, 5]
}

test "the drawn arc runs on through rounded marks, and never hooks back to one" {
  var slow = rounded_to(level_shot(21, [(1, 100.0), (21, 111.0)]), 1.0)
  slow.jump_limit = 2.0
  plan = carried_on(Plan(slow), each(2..8), with_key_at(slow, 1, 112.0))
  expect plan.arcs().all(arc => {
    arc.start.x <= arc.leaving.x <= arc.end.x and arc.start.x <= arc.arriving.x <= arc.end.x
  })
}
