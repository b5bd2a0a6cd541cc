import ./ease { Preset, shaped }
import ./examples
import ./flags { flagged }
import ./helpers { Sketch, key_frames, level_shot }
import ./plan { Plan }
import ./shot { Offset }
import ./track { track_of }

fn paused_frames(shot: Shot) -> Int {
  List
    .filled_by(shot.keys.size - 1, i => (shot.keys[i], shot.keys[i + 1]))
    .sum(((from, to)) => if from.place == to.place { to.frame - from.frame } else { 0 })
}

// Adds a key, and gives the furthest that this moves the puppet on any frame, in millimetres.
fn shift_by_adding(edit shot: Shot, frame: Frame) -> F64 {
  (was, paused) = (track_of(shot), paused_frames(shot))
  add_key(edit shot, frame)
  expect shot.keys.any(key => key.frame == frame) and paused_frames(shot) == paused
  now = track_of(shot)
  List.filled_by(was.size, at => (now[at].place.point() - was[at].place.point()).length()).max()
    else panic("a shot has frames")
}

fn expect_every_frame_takes_a_key(before: Shot) {
  for frame in 1..=before.last_key().frame {
    var after = copy before
    expect shift_by_adding(edit after, frame) < 1.0
  }
}

test "adding a key on any frame of an example moves no frame by a millimetre" {
  for shot in examples.all() { expect_every_frame_takes_a_key(shot) }
}

// Halves that were rounded to whole percents, and kept on the graph, once shifted these three by
// 1.1, 3.0 and 100 mm.
test "adding a key to a slow arrival, a steep ease or a sudden leap moves no frame by a millimetre" {
  ease = each(Preset.slow_in.ease, shaped(80, 0, 20, 100), shaped(100, 0, 0, 100))
  keys: List<Key> = [
    Key {
      frame: 1,
      place: Place { x: 100.0, y: 100.0 },
      leaving: Offset { x: 20.0, y: 60.0 },
      ease,
    },
    Key { frame: 49, place: Place { x: 300.0, y: 120.0 }, arriving: Offset { x: -30.0, y: 60.0 } },
  ]

  expect_every_frame_takes_a_key(Shot.of(49, keys) else panic("the keys are in order"))
}

test "adding a key where the arc passes through another moves no frame by a millimetre" {
  var shot = level_shot(41, [(1, 100.0), (41, 101.0)])
  shot.reshape_key(0, Key { ..shot.keys[0], leaving: Offset { x: each(-8.0, 8.0) } })
  shot.reshape_key(1, Key { ..shot.keys[1], arriving: Offset { x: each(-8.0, 0.0, 8.0) } })
  expect_every_frame_takes_a_key(shot)
}

test "adding a key to the longest and most sudden stretch moves no frame by a millimetre" {
  var shot = level_shot(599, [(1, 0.0), (599, 800.0)])
  ease = each(shaped(100, 0, 0, 100), shaped(0, 100, 100, 0), shaped(100, 0, 100, 0))
  shot.reshape_key(0, Key { ..shot.keys[0], leaving: Offset { x: 800.0, y: 400.0 }, ease })
  shot.reshape_key(1, Key { ..shot.keys[1], arriving: Offset { x: -800.0, y: 400.0 } })
  expect shift_by_adding(edit shot, each(2, 170, 299, 300, 301, 598)) < 1.0
}

test "adding a key to an ease that's often been cut and drawn out moves no frame by a millimetre" {
  var shot = level_shot(600, [(1, 0.0), (600, 700.0)])
  shot.reshape_key(0, Key { ..shot.keys[0], ease: shaped(0, 0, 51, 0) })
  for _ in 0..12 {
    expect shift_by_adding(edit shot, 2) < 1.0
    delete_key(edit shot, 2)
    shot.retime_key(1, 600)
    shot.reshape_key(1, Key { ..shot.keys[1], place: Place { x: 700.0, y: 100.0 } })
  }

  expect shift_by_adding(edit shot, 300) < 1.0
}

test "adding each of several keys to any shot moves no frame by a millimetre" (
  sketch: Sketch,
  picks: [u8; 3],
) {
  var shot = sketch.shot(shrink: each(1, 40))
  for pick in picks {
    expect shift_by_adding(edit shot, 1 + Int(pick) % shot.last_key().frame) < 1.0
  }
}

test "a new key is where the puppet was on its frame, and no other key moves" (sketch: Sketch) {
  before = sketch.shot()
  frame = Frame(before.last_key().frame - 2)
  var after = copy before
  add_key(edit after, frame)
  added = after.keys[after.key_before(frame)]
  expect added.frame == frame
  expect added.place.squared_gap(track_of(before)[frame - 1].place) <= 2
  expect after.keys.filter(key => key.frame != frame).map(key => (key.frame, key.place))
    == before.keys.map(key => (key.frame, key.place))
}

test "a key in a move that has barely begun doesn't turn its flagged moves into a pause" {
  var shot = level_shot(21, [(1, 50.0), (21, 45.0)])
  shot.reshape_key(0, Key { ..shot.keys[0], ease: shaped(100, 0, 100, 0) })
  add_key(edit shot, 5)
  expect shot.keys[1].place == Place { x: 49.9, y: 100.0 } and flagged(Plan(shot)).has(0)
}

test "a key after the last one carries the move on" {
  var shot = level_shot(20, [(1, 90.0), (9, 50.0)])
  add_key(edit shot, 20)
  expect shot.last_key().place == Place { x: 25.0, y: 100.0 } and key_frames(shot) == [1, 9, 20]
}

test "at the edge of the set, a key after the last one turns back" {
  var shot = level_shot(20, [(1, 50.0), (9, 0.0)])
  add_key(edit shot, 20)
  expect shot.last_key().place == Place { x: 25.0, y: 100.0 }
}

test "deleting a key keeps the slow arrival that followed it" {
  var shot = level_shot(20, [(1, 0.0), (9, 50.0), (20, 90.0)])
  shot.reshape_key(1, Key { ..shot.keys[1], ease: Preset.slow_in.ease })
  delete_key(edit shot, 1)
  expect key_frames(shot) == [1, 20] and shot.keys[0].ease.arriving == Preset.slow_in.ease.arriving
}

test "the stretch that's left by deleting an added key goes by the handles that she sees" {
  var shot = level_shot(20, [(1, 0.0), (20, 90.0)])
  shot.reshape_key(0, Key { ..shot.keys[0], ease: Preset.slow_both.ease })
  add_key(edit shot, 9)
  joined = Ease { leaving: shot.keys[0].ease.leaving, arriving: shot.keys[1].ease.arriving }
  delete_key(edit shot, 1)
  expect shot.keys[0].ease == joined
}

test "the frame nearest to a point is never a key's own" {
  shot = level_shot(6, [(1, 0.0), (5, 40.0), (6, 50.0)])
  expect frame_near(shot, 0, Vector { x: 21.0, y: 100.0 }) == 3
  expect frame_near(shot, 0, Vector { x: 40.0, y: 100.0 }) == 4
  expect frame_near(shot, 1, Vector { x: 45.0, y: 100.0 }) is none
}
