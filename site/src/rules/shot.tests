import ./helpers { Sketch, key_frames, level_shot }

fn three_keys() -> Shot { level_shot(24, [(1, 0.0), (10, 50.0), (20, 90.0)]) }

test "a shot can be lengthened, or shortened as far as its last key" {
  var shot = three_keys()
  expect shot.set_frame_count(30) and shot.frame_count == 30
  expect shot.set_frame_count(20) and shot.frame_count == 20
  expect not shot.set_frame_count(19) and shot.frame_count == 20
  expect key_frames(shot) == [1, 10, 20]
}

test "a key stops beside its neighbours, and the first stays on frame 1" {
  var shot = three_keys()
  shot.retime_key(1, 99)
  expect key_frames(shot) == [1, 19, 20]
  shot.retime_key(1, -5)
  shot.retime_key(2, 99)
  shot.retime_key(0, 7)
  expect key_frames(shot) == [1, 2, 24]
}

test "a frame takes one key" {
  var shot = three_keys()
  place = Place { x: 1.0, y: 1.0 }
  expect shot.insert_key(Key { frame: 15, place }) and shot.insert_key(Key { frame: 24, place })
  expect not shot.insert_key(Key { frame: 10, place })
  expect not shot.insert_key(Key { frame: 25, place })
  expect key_frames(shot) == [1, 10, 15, 20, 24]
}

test "the first key and one other always stay" {
  var shot = three_keys()
  expect not shot.can_remove_key(0)
  shot.remove_key(1)
  expect key_frames(shot) == [1, 20] and not shot.can_remove_key(1)
}

test "any shot reads back as it was saved" (sketch: Sketch) {
  expect json.try_decode<Shot>(json.encode(sketch.shot())) == sketch.shot()
}

test "saved text with a key past the end isn't a shot" {
  text = json.encode(three_keys())
  expect json.try_decode<Shot>(text) == three_keys()
  expect json.try_decode<Shot>(text.replace(`"frame_count":24`, `"frame_count":19`)) is none
  expect json.try_decode<Shot>(text.replace(`"frame":10`, `"frame":20`)) is none
}

expect [key_name(0), key_name(25), key_name(26)].join(" ") == "A Z A2"

test "no two keys of the longest shot have the same name" {
  expect Set.of(List.filled_by(max_frames, key_name)).size == max_frames
}
