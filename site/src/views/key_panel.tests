import test_tabs { css }
import ../rules/helpers { key_frames, level_shot, simple_shot }
import ../rules/shot { Offset }
import ../rules/vector { Vector }
import ../page_helpers { drag_by, enter, figures, middle_of, open_with, saved_shot, start_drag }

with test_tabs

test "the panel shows the selected key, and takes its place with a Czech decimal comma" {
  tab = open_with(simple_shot(), language: "cs")
  expect tab.is_disabled("On frame") and tab.is_disabled("Delete key")
  tab.click("Key C")
  expect tab.is_visible("Key pose C") and tab.value("On frame") == "13"
  enter(tab, "Across, mm", "150,5")
  expect figures(tab)[2] == "50.5 mm"
  enter(tab, "Up, mm", "120")
  expect saved_shot(tab).keys[2].place == Place { x: 150.5, y: 120.0 }
}

test "a frame or a place that a key can't have is turned down" {
  tab = open_with(simple_shot())
  tab.click("Key B")
  enter(tab, "On frame", "13")
  expect tab.is_visible("Key B can be on frames 2 to 12.") and tab.value("On frame") == "9"
  enter(tab, "Across, mm", "801")
  enter(tab, "Up, mm", "high")
  expect tab.is_disabled("Undo")
  enter(tab, "On frame", "12")
  expect key_frames(saved_shot(tab)) == [1, 12, 13]
}

test "an entry goes to its own key when another is clicked" {
  tab = open_with(simple_shot())
  tab.click("Key B")
  tab.type("Up, mm", "103")
  tab.click("Key C")
  expect saved_shot(tab).keys.map(key => "{key.place.y}") == ["100.0", "103.0", "100.0"]
}

test "an entry goes to its own key when another is touched with a finger" {
  tab = open_with(simple_shot())
  tab.click("Key B")
  tab.type("Up, mm", "103")
  tab.tap("Key C")
  expect saved_shot(tab).keys.map(key => "{key.place.y}") == ["100.0", "103.0", "100.0"]
}

test "a key is added on the frame that's showing, and deleted again" {
  tab = open_with(simple_shot())
  expect tab.is_disabled("Add a key on this frame")
  tab.click("Next mark")
  tab.click("Add a key on this frame")
  expect key_frames(saved_shot(tab)) == [1, 3, 9, 13] and tab.value("Across, mm") == "104.0"
  tab.click("Delete key")
  expect key_frames(saved_shot(tab)) == [1, 9, 13] and tab.is_visible("Key pose A")
}

test "a double click on the arc adds a key there, if there's a frame for it" {
  var shot = level_shot(6, [(1, 100.0), (5, 140.0), (6, 160.0)])
  shot.reshape_key(0, Key { ..shot.keys[0], place: Place { x: 100.0, y: 90.0 } })
  shot.reshape_key(2, Key { ..shot.keys[2], place: Place { x: 160.0, y: 90.0 } })
  tab = open_with(shot)
  tab.double_click(css(".catch:not(.selected)"))
  expect tab.is_visible("There's no frame between these keys. Slide them apart first.")
  tab.double_click(css(".catch:not(.selected)"))
  expect key_frames(saved_shot(tab)) == [1, 3, 5, 6] and tab.is_visible("Key pose B")
}

test "a key that's dropped on its neighbour makes a pause, and can be pulled off again" {
  tab = open_with(simple_shot())
  back = middle_of(tab, "Key A") - middle_of(tab, "Key B")
  start_drag(tab, middle_of(tab, "Key B"), back + Vector { x: 3.0, y: 2.0 })
  tab.pointer_up()
  expect figures(tab)[1] == "1 × 8 + 1 × 3 + 4 × 1 = 15 frames"
  tab.click("Key A on frame 1")
  drag_by(tab, "Key A", back * -1.0)
  expect saved_shot(tab).keys.map(key => "{key.place.x}") == ["116.0", "100.0", "156.0"]
}

test "unticking Sharp corner brings a key's handles back into line" {
  var shot = simple_shot()
  (arriving, leaving) = (Offset { y: 10.0 }, Offset { x: 20.0 })
  shot.reshape_key(1, Key { ..shot.keys[1], arriving, leaving, is_corner: true })
  tab = open_with(shot)
  tab.click("Key B")
  tab.click("Sharp corner")
  expect saved_shot(tab).keys[1].arriving == Offset { x: -10.0 }
}
