import test_tabs { BrowserTab, css, open_tab }
import ../rules/examples
import ../rules/helpers { level_shot, simple_shot, with_key_at }
import ../rules/measure { Across, Place, Up }
import ../rules/shot { Frame }
import ../rules/track { track_of }
import ../page_helpers {
  are_apart, drag_by, enter, figures, middle_of, move_to, open_with, saved_shot, start_drag,
}

with test_tabs

// Keys A and C are 56 mm apart.
fn pixels_a_mm(tab: BrowserTab) -> F64 {
  (middle_of(tab, "Key C").x - middle_of(tab, "Key A").x) / 56.0
}

test "each mark is drawn at its place, with its number" {
  tab = open_with(simple_shot())
  expect tab.texts(css(".stage .pin text")) == ["A·1", "2", "3", "4", "B·5", "6", "7", "8", "C·9"]
  expect tab.texts(css(".stage .pin.held text")) == ["A·1", "2", "3", "4", "C·9"]
  (start, scale) = (middle_of(tab, "Key A").x, pixels_a_mm(tab))
  places = tab.bounding_boxes(css(".stage .pin .dot")).map(box => {
    ((box.x + box.width / 2.0 - start) / scale).abs().to_fixed(1)
  })

  expect places.join(" ") == "0.0 4.0 8.0 12.0 16.0 26.0 36.0 46.0 56.0"
  expect figures(tab) == ["9", "1 × 3 + 4 × 2 + 4 × 1 = 15 frames", "56.0 mm", "0.63 s"]
}

test "crowded marks are numbered at intervals, until she zooms in" {
  var shot = level_shot(101, [(1, 100.0), (101, 300.0)])
  shot.jump_limit = 1.0
  tab = open_with(shot)
  expect tab.texts(css(".stage .pin text"))[..4] == ["A·1", "5", "10", "15"]
  for _ in 0..3 { tab.click("Zoom in") }

  expect tab.count(css(".stage .pin text")) == 101
}

test "a key follows the pointer at any zoom, as one change that's saved" {
  tab = open_with(simple_shot())
  tab.click("Zoom out")
  drag_by(tab, "Key C", Vector { x: -10.0, y: -8.0 } * pixels_a_mm(tab))
  expect saved_shot(tab).keys[2].place.point() == Vector { x: 146.0, y: 108.0 }
  expect figures(tab)[2] == "47.0 mm"
  tab.click("Undo")
  expect saved_shot(tab) == simple_shot() and tab.is_disabled("Undo")
  tab.click("Redo")
  tab.reload()
  expect figures(tab)[2] == "47.0 mm"
}

test "the arc goes to where it's dragged, and the keys stay" {
  tab = open_with(simple_shot())
  from = middle_of(tab, "Key B").toward(middle_of(tab, "Key C"), 0.5)
  start_drag(tab, from, Vector { y: -9.0 } * pixels_a_mm(tab))
  tab.pointer_up()
  expect (saved_shot(tab).arc_after(1).at(0.5) - Vector { x: 136.0, y: 109.0 }).length() < 0.2
  expect saved_shot(tab).keys.map(key => key.place) == simple_shot().keys.map(key => key.place)
}

// A straight move, with a key added on frame 33. That's 25 mm on from B.
fn open_with_added_key() -> BrowserTab {
  tab = open_with(examples.straight_move(examples.flourish()))
  enter(tab, "Frames", "33")
  tab.press_in(css(".bars"), "end")
  tab.press("k")
  tab
}

test "a small drag on a new last stretch makes a corner, and Undo takes back both" {
  tab = open_with_added_key()
  before = saved_shot(tab)
  (from, to) = (middle_of(tab, "Key B"), middle_of(tab, "Key C"))
  start_drag(tab, from.toward(to, 0.5), Vector { y: -4.0 })
  tab.pointer_up()
  expect saved_shot(tab).arc_after(0) == before.arc_after(0) and tab.is_checked("Sharp corner")
  expect (saved_shot(tab).arc_after(1).at(0.5).y - 150.0 - 4.0 * 25.0 / (to.x - from.x)).abs() < 0.1
  tab.click("Undo")
  expect saved_shot(tab) == before
}

// The middle of the arc from B to C, and the pixels that make a millimetre up.
fn last_stretch(tab: BrowserTab) -> (Vector, Vector) {
  (from, to) = (middle_of(tab, "Key B"), middle_of(tab, "Key C"))
  (from.toward(to, 0.5), Vector { y: (from.x - to.x) / 25.0 })
}

fn place_on(tab: BrowserTab, frame: Frame) -> Place { track_of(saved_shot(tab))[frame - 1].place }

test "a key that's smooth in a long drag becomes a corner if she comes back before letting go" {
  tab = open_with_added_key()
  (middle, up) = last_stretch(tab)
  start_drag(tab, middle, up * 6.0)
  expect not tab.is_checked("Sharp corner")
  move_to(tab, middle + up * 4.0)
  tab.pointer_up()
  expect tab.is_checked("Sharp corner")
  expect place_on(tab, 19) == Place { x: 247.5, y: 150.0 }
  expect place_on(tab, 29) == Place { x: 282.5, y: 154.0 }
}

test "ticking Sharp corner first keeps the neighbouring stretch still in a long drag" {
  tab = open_with_added_key()
  tab.click("Key B")
  tab.click("Sharp corner")
  (middle, up) = last_stretch(tab)
  start_drag(tab, middle, up * 6.0)
  tab.pointer_up()
  expect place_on(tab, 19) == Place { x: 247.5, y: 150.0 }
  expect place_on(tab, 29) == Place { x: 282.5, y: 156.0 }
}

test "a click on a key changes nothing" {
  tab = open_with(simple_shot())
  drag_by(tab, "Key B", Vector { x: 2.0 })
  expect tab.is_disabled("Undo") and tab.is_visible("Arc leaving key B")
}

test "Escape drops a drag, even if the pointer goes on moving" {
  tab = open_with(simple_shot())
  from = middle_of(tab, "Key B")
  start_drag(tab, from, Vector { y: -80.0 })
  expect figures(tab)[2] != "56.0 mm"
  tab.press("escape")
  move_to(tab, from + Vector { y: -120.0 })
  tab.pointer_up()
  expect figures(tab)[2] == "56.0 mm" and tab.is_disabled("Undo")
}

test "a touch that the browser takes over leaves the shot as it was" {
  tab = open_with(simple_shot())
  from = middle_of(tab, "Key B")
  tab.finger_down(css(".app"), from.x, from.y)
  tab.finger_move(css(".app"), from.x, from.y - 80.0)
  expect figures(tab)[2] != "56.0 mm"
  tab.cancel_touch()
  expect figures(tab)[2] == "56.0 mm"
}

test "the arrow keys move a key by a millimetre, or ten with Shift" {
  tab = open_with(simple_shot())
  tab.press_in("Key C", "right")
  tab.press_in("Key C", "shift+up")
  expect saved_shot(tab).keys[2].place.point() == Vector { x: 157.0, y: 110.0 }
}

test "dragging the paper pans it, and a button brings the arc back" {
  tab = open_with(simple_shot())
  before = middle_of(tab, "Key A")
  start_drag(tab, before + Vector { x: 50.0, y: 90.0 }, Vector { x: 40.0, y: -30.0 })
  tab.pointer_up()
  expect (middle_of(tab, "Key A") - before - Vector { x: 40.0, y: -30.0 }).length() < 1.0
  tab.click("Show the whole arc")
  expect middle_of(tab, "Key A") == before and tab.is_disabled("Undo")
}

test "a change in another tab ends a drag, and can't be undone from this one" {
  tab = open_with(simple_shot())
  tab.press_in("Key C", "right")
  start_drag(tab, middle_of(tab, "Key B"), Vector { y: -80.0 })
  other = open_tab("/")
  other.press_in("Key C", "shift+right")
  tab.pointer_up()
  expect figures(tab)[2] == "67.0 mm" and tab.is_disabled("Undo")
}

test "the stage keeps its size when the figures under it grow" {
  tab = open_with(simple_shot())
  before = tab.bounding_box(css("#stage"))
  tab.click("New")
  tab.click("Kašpárek takes a bow")
  tab.click("Replace it")
  expect tab.bounding_box(css("#stage")) == before
}

const captions = ".legend-box, .invitation"

test "on a phone, the legend and the hint are clear of each example, and key B can be dragged" {
  set_time_limit(120s)
  shot = copy examples.all()[each(0..3)]
  tab = open_with(shot)
  tab.resize(375, 740)
  expect tab.is_visible("Drag the arc to bend it") and tab.is_visible("Flagged move")
  expect are_apart(tab, captions, "#stage :is(.symbol, .ring)")
  drag_by(tab, "Key B", Vector { y: 20.0 })
  expect saved_shot(tab).keys[1].place.y < shot.keys[1].place.y
}

// A slanting line reaches the corners of the view, and has marks all the way there.
test "the legend and the hint are clear of an arc of any shape, in any window" {
  set_time_limit(120s)
  ends: List<(Across, Up)> = [(300.0, 500.0), (0.0, 500.0), (800.0, 500.0), (0.0, 200.0)]
  (across, up) = ends[each(0..4)]
  tab = open_with(with_key_at(level_shot(20, [(1, 400.0), (20, 0.0)]), 1, across, y: up))
  for (width, height) in [(320, 568), (375, 740), (500, 800), (740, 375), (1024, 768)] {
    tab.resize(width, height)
    expect are_apart(tab, captions, "#stage :is(.symbol, .ring)")
    expect not tab.overflows_horizontally(css(".captions"))
  }
}
