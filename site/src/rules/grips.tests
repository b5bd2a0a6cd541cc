import ./helpers { key_frames, level_shot }

fn line() -> Shot { level_shot(20, [(1, 100.0), (10, 200.0), (20, 300.0)]) }

test "a key takes its handles along, and stops at the edge of the set" {
  var shot = line()
  pull(edit shot, :handle(1, :leaving), Vector { x: 20.0 })
  pull(edit shot, :key(1), Vector { x: 5.0, y: -300.0 })
  expect shot.keys[1].place == Place { x: 205.0, y: 0.0 }
  expect handle_of(shot.keys[1], :leaving) == Vector { x: 225.0, y: 0.0 }
}

test "a key that's dropped beside its neighbour lands on it" {
  var shot = line()
  pull(edit shot, :key(1), Vector { x: 96.0 }, snap: 3.0)
  expect shot.keys[1].place.x == 296.0
  pull(edit shot, :key(1), Vector { x: 2.0 }, snap: 3.0)
  expect shot.keys[1].place == shot.keys[2].place
}

test "the arc follows the pointer where it's held" {
  var shot = line()
  before = shot.arc_after(0).at(0.3)
  pull(edit shot, :arc(0, 0.3), Vector { x: -4.0, y: 25.0 })
  expect (shot.arc_after(0).at(0.3) - before - Vector { x: -4.0, y: 25.0 }).length() < 0.1
  expect shot.keys.map(key => key.place) == line().keys.map(key => key.place)
}

test "a key's handles stay in line, unless it's a corner" {
  var shot = line()
  pull(edit shot, :handle(1, :leaving), Vector { x: 10.0 })
  pull(edit shot, :handle(1, :arriving), Vector { x: -30.0, y: -40.0 })
  expect shot.keys[1].leaving == Offset { x: 6.0, y: 8.0 }
  shot.reshape_key(1, Key { ..shot.keys[1], is_corner: true })
  pull(edit shot, :handle(1, :arriving), Vector { y: 90.0 })
  expect shot.keys[1].leaving == Offset { x: 6.0, y: 8.0 }
}

test "a key slides by whole frames" {
  var shot = line()
  pull(edit shot, :frame(1), Vector { x: 2.6 })
  expect key_frames(shot) == [1, 13, 20]
}

test "an ease's handle stays on its graph" {
  var shot = line()
  pull(edit shot, :ease(1, :arriving), Vector { x: -0.1, y: 5.0 })
  expect shot.keys[1].ease.arriving == Handle { time: 57, distance: 100 }
  expect shot.keys[1].ease.leaving == line().keys[1].ease.leaving
}

test "an ease that was cut by a key goes by its handles once one is pulled" {
  var shot = line()
  (early, _) = ease.shaped(100, 0, 0, 100).split(0.75)
  shot.reshape_key(0, Key { ..shot.keys[0], ease: early })
  pull(edit shot, :ease(0, :arriving), Vector { y: -0.5 })
  expect shot.keys[0].ease.graph().arriving == shot.keys[0].ease.arriving.point()
}

test "pushing a handle of a cut ease against the graph's edge leaves the spacing as it was" {
  var shot = line()
  (early, _) = ease.shaped(100, 0, 0, 100).split(0.75)
  shot.reshape_key(0, Key { ..shot.keys[0], ease: early })
  pull(edit shot, :ease(0, :leaving), Vector { y: -0.01 })
  expect shot.keys[0].ease.progress(0.67) == early.progress(0.67)
}
