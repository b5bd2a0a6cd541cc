import ./ease { Preset }
import ./helpers { Sketch, level_shot }
import ./shot { Offset }

test "even spacing divides each stretch, and the last pose stays to the end" {
  track = track_of(level_shot(9, [(1, 10.0), (5, 20.0), (7, 14.0)]))
  expect track.map(spot => "{spot.place.x}").join(" ")
    == "10.0 12.5 15.0 17.5 20.0 17.0 14.0 14.0 14.0"
  expect track.map(spot => "{spot.along}").join(" ") == "0.0 2.5 5.0 7.5 10.0 13.0 16.0 16.0 16.0"
}

test "even moves round a quarter circle are 30 degrees apart" {
  keys: List<Key> = [
    Key { frame: 1, place: Place { x: 100.0, y: 0.0 }, leaving: Offset { y: 55.2 } },
    Key { frame: 4, place: Place { x: 0.0, y: 100.0 }, arriving: Offset { x: 55.2 } },
  ]

  track = track_of(Shot.of(4, keys) else panic("the keys are in order"))
  expect track[1].place == Place { x: 86.6, y: 50.0 } and track[1].along == 52.4
  expect track[2].place == Place { x: 50.0, y: 86.6 } and track[3].along == 157.1
}

test "an ease belongs to the stretch after its key" {
  var shot = level_shot(5, [(1, 0.0), (3, 100.0), (5, 200.0)])
  shot.reshape_key(1, Key { ..shot.keys[1], ease: Preset.slow_out.ease })
  track = track_of(shot)
  expect track[1].place.x == 50.0 and 130.0 < track[3].place.x < 137.0
}

test "two keys in one place are a pause, whatever their handles" {
  var shot = level_shot(4, [(1, 30.0), (4, 30.0)])
  shot.reshape_key(0, Key { ..shot.keys[0], leaving: Offset { y: 40.0 } })
  expect track_of(shot).all(spot => spot.along == 0.0 and spot.place == shot.keys[0].place)
}

test "the distance along the arc never falls, or cuts a corner" (sketch: Sketch) {
  track = track_of(sketch.shot())
  for i in 1..track.size {
    length = measure.to_float(track[i].along - track[i - 1].along)
    expect length >= 0.0
    expect (track[i].place.point() - track[i - 1].place.point()).length() <= length + 0.3
  }
}
