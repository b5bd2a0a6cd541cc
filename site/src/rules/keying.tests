import ./ease { Preset }
import ./examples
import ./helpers { Sketch, key_frames, level_shot }

test "a key that's added on any frame leaves the move within a millimetre of what it was" {
  before = examples.flourish()
  var after = copy before
  add_key(edit after, each(2, 11, 29, 40, 60, 71))
  expect after.keys.size == before.keys.size + 1
  was = track_of(before)
  for at, spot in track_of(after) {
    expect (spot.place.point() - was[at].place.point()).length() < 1.0
  }
}

test "a new key is where the puppet was on its frame, and no other key moves" (sketch: Sketch) {
  before = sketch.shot()
  frame = Frame(before.last_key().frame - 2)
  var after = copy before
  add_key(edit after, frame)
  added = after.keys[after.key_before(frame)]
  expect added.frame == frame
  expect added.place.squared_gap(track_of(before)[frame - 1].place) <= 2
  expect after.keys.filter(key => key.frame != frame).map(key => (key.frame, key.place))
    == before.keys.map(key => (key.frame, key.place))
}

test "a key after the last one carries the move on" {
  var shot = level_shot(20, [(1, 90.0), (9, 50.0)])
  add_key(edit shot, 20)
  expect shot.last_key().place == Place { x: 25.0, y: 100.0 } and key_frames(shot) == [1, 9, 20]
}

test "deleting a key keeps the slow arrival that followed it" {
  var shot = level_shot(20, [(1, 0.0), (9, 50.0), (20, 90.0)])
  shot.reshape_key(1, Key { ..shot.keys[1], ease: Preset.slow_in.ease })
  delete_key(edit shot, 1)
  expect key_frames(shot) == [1, 20] and shot.keys[0].ease.arriving == Preset.slow_in.ease.arriving
}

test "the frame nearest to a point is never a key's own" {
  shot = level_shot(6, [(1, 0.0), (5, 40.0), (6, 50.0)])
  expect frame_near(shot, 0, Vector { x: 21.0, y: 100.0 }) == 3
  expect frame_near(shot, 0, Vector { x: 40.0, y: 100.0 }) == 4
  expect frame_near(shot, 1, Vector { x: 45.0, y: 100.0 }) is none
}
