import ./ease { Percent }
import ./examples
import ./helpers { Sketch, key_frames, level_shot }
import ./keying { add_key }
import ./shot { Frame }
import ./track { fine_track_of }

fn line() -> Shot { level_shot(20, [(1, 100.0), (10, 200.0), (20, 300.0)]) }

test "a key takes its handles along, and stops at the edge of the set" {
  var shot = line()
  pull(edit shot, :handle(1, :leaving), Vector { x: 20.0 })
  pull(edit shot, :key(1), Vector { x: 5.0, y: -300.0 })
  expect shot.keys[1].place == Place { x: 205.0, y: 0.0 }
  expect handle_of(shot.keys[1], :leaving) == Vector { x: 225.0, y: 0.0 }
}

test "a key that's dropped beside its neighbour lands on it" {
  var shot = line()
  pull(edit shot, :key(1), Vector { x: 96.0 }, snap: 3.0)
  expect shot.keys[1].place.x == 296.0
  pull(edit shot, :key(1), Vector { x: 2.0 }, snap: 3.0)
  expect shot.keys[1].place == shot.keys[2].place
}

test "the arc follows the pointer where it's held" {
  var shot = line()
  before = shot.arc_after(0).at(0.3)
  pull(edit shot, :arc(0, 0.3), Vector { x: -4.0, y: 25.0 })
  expect (shot.arc_after(0).at(0.3) - before - Vector { x: -4.0, y: 25.0 }).length() < 0.1
  expect shot.keys.map(key => key.place) == line().keys.map(key => key.place)
}

test "a key's handles stay in line, unless it's a corner" {
  var shot = line()
  pull(edit shot, :handle(1, :leaving), Vector { x: 10.0 })
  pull(edit shot, :handle(1, :arriving), Vector { x: -30.0, y: -40.0 })
  expect shot.keys[1].leaving == Offset { x: 6.0, y: 8.0 }
  shot.reshape_key(1, Key { ..shot.keys[1], is_corner: true })
  pull(edit shot, :handle(1, :arriving), Vector { y: 90.0 })
  expect shot.keys[1].leaving == Offset { x: 6.0, y: 8.0 }
}

test "a key slides by whole frames" {
  var shot = line()
  pull(edit shot, :frame(1), Vector { x: 2.6 })
  expect key_frames(shot) == [1, 13, 20]
}

test "an ease's handle stays on its graph" {
  var shot = line()
  pull(edit shot, :ease(1, :arriving), Vector { x: -0.1, y: 5.0 })
  expect shot.keys[1].ease.arriving == Handle { time: 57, distance: 100 }
  expect shot.keys[1].ease.leaving == line().keys[1].ease.leaving
}

test "an ease that was cut by a key goes by its handles once one is pulled" {
  var shot = line()
  (early, _) = ease.shaped(100, 0, 0, 100).split(0.75)
  shot.reshape_key(0, Key { ..shot.keys[0], ease: early })
  pull(edit shot, :ease(0, :arriving), Vector { y: -0.5 })
  expect shot.keys[0].ease.graph().arriving == shot.keys[0].ease.arriving.point()
}

test "pushing a handle of a cut ease against the graph's edge leaves the spacing as it was" {
  var shot = line()
  (early, _) = ease.shaped(100, 0, 0, 100).split(0.75)
  shot.reshape_key(0, Key { ..shot.keys[0], ease: early })
  pull(edit shot, :ease(0, :leaving), Vector { y: -0.01 })
  expect shot.keys[0].ease.progress(0.67) == early.progress(0.67)
}

fn with_key_on(take shot: Shot, frame: Frame) -> Shot {
  _ = shot.set_frame_count(max(frame, shot.frame_count))
  add_key(edit shot, frame)
  shot
}

fn straight_on() -> Shot { with_key_on(examples.straight_move(examples.flourish()), 33) }

// Drags the arc after a key, and gives the furthest that this moves any frame of another stretch.
fn shift_by_dragging(edit shot: Shot, index: Size, by: Vector, t: F64 = 0.5) -> F64 {
  was = fine_track_of(shot)
  pull(edit shot, :arc(index, t), by)
  var furthest = 0.0
  for at, now in fine_track_of(shot) {
    if shot.keys[index].frame < at + 1 < shot.keys[index + 1].frame { continue }
    furthest = max(furthest, (now.place.point() - was[at].place.point()).length())
  }

  furthest
}

test "a tiny drag on a stretch that was added at the end bows it, and throws no other" {
  var shot = straight_on()
  expect fine_track_of(shot)[18].place == Place { x: 247.5, y: 150.0 }

  // Shots are already saved like this, with the new stretch's handles under its keys.
  expect shot.keys[1].leaving == Offset {} and shot.keys[2].arriving == Offset {}
  expect shift_by_dragging(edit shot, 1, Vector { y: 0.5 }) <= 1.7
  expect (shot.arc_after(1).at(0.5).y - 150.5).abs() <= 0.1
}

test "a tiny drag on a stretch that was added to the flourish throws no other" {
  var shot = with_key_on(examples.flourish(), 80)
  expect shift_by_dragging(edit shot, 3, Vector { x: 0.5 }) <= 1.7
}

test "a tiny drag on a short stretch throws no other" {
  var shot = with_key_on(examples.flourish(), 29)
  expect shift_by_dragging(edit shot, 1, Vector { y: 0.5 }) <= 1.7
}

test "no drag on the arc moves another stretch by more than three times as far, plus 0.2 mm" (
  sketch: Sketch,
  held_at: Percent,
  heading: Percent,
) {
  before = sketch.shot(shrink: each(1, 10))
  for index in 0..before.keys.size - 1 {
    for drag in [0.0, 0.1, 0.5, 4.0, 60.0] {
      var shot = copy before
      by = Vector { x: drag }.turned(3.6 * F64(heading))
      shift = shift_by_dragging(edit shot, index, by, t: F64(held_at) / 100.0)
      expect shift <= 3.0 * drag + 0.2 + 1e-9
    }
  }
}

test "a key becomes a corner only where the arc can't stay smooth, and the next stretch then stays" {
  var shot = straight_on()
  expect shift_by_dragging(edit shot, 1, Vector { y: 0.5 }) == 0.0
  expect shot.keys.map(key => key.is_corner) == [false, true, false]
  shot = examples.flourish()
  expect shift_by_dragging(edit shot, each(0, 1, 2), Vector { x: 3.0, y: 4.0 }) > 1.0
  for key in shot.keys[1..3] {
    inward = key.place.point() - handle_of(key, :arriving)
    outward = handle_of(key, :leaving) - key.place.point()
    expect not key.is_corner and (inward.degrees() - outward.degrees()).abs() < 0.2
  }
}
