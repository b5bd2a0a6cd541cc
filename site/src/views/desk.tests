// Planning with only a keyboard. These reach each control by Tab, as she would have to.
import test_tabs { BrowserTab, css, role }
import ../rules/helpers { key_frames, level_shot, simple_shot }
import ../rules/shot { key_name }
import ../page_helpers { middle_of, open_with, saved_shot }

with test_tabs

fn tab_to(tab: BrowserTab, target: Str, key: Str = "tab") {
  for _ in 0..60 {
    if tab.is_focused(target) { break }
    tab.press(key)
  }

  expect tab.is_focused(target)
}

fn is_in_sight(tab: BrowserTab, target: Str) -> Bool {
  (stage, point) = (tab.bounding_box(css("#stage")), middle_of(tab, target))
  stage.x < point.x < stage.x + stage.width and stage.y < point.y < stage.y + stage.height
}

test "she can get to the panel of a key in the middle" {
  tab = open_with(simple_shot())
  tab_to(tab, "Key B")
  tab.press("enter")
  tab_to(tab, "Across, mm")
  expect tab.value("Across, mm") == "116.0"
}

test "she can add a key after the last one" {
  tab = open_with(simple_shot())
  tab_to(tab, css(".bars"))
  tab.press("end")
  tab.press("k")
  expect key_frames(saved_shot(tab)) == [1, 9, 13, 15]
}

test "she can zoom in on the start of the move" {
  tab = open_with(simple_shot())
  tab_to(tab, role(:button, "Zoom in"))
  for _ in 0..2 { tab.press("enter") }

  expect not is_in_sight(tab, "Key A")
  tab_to(tab, css("#stage"), key: "shift+tab")
  for _ in 0..3 { tab.press("left") }

  expect is_in_sight(tab, "Key A")
}

test "a key that she picks stays selected on the way to its handles and its panels" {
  set_time_limit(5m)
  shot = level_shot(7, [(1, 100.0), (3, 110.0), (5, 120.0), (7, 130.0)])
  (is_on_timeline, pick) = each((false, "enter"), (true, "space"), (false, "up"))
  tab = open_with(shot)
  for index, key in shot.keys {
    name = key_name(index)
    tab_to(tab, if is_on_timeline { "Key {name} on frame {key.frame}" } else { "Key {name}" })
    tab.press(pick)
    tab_to(tab, "Up, mm")
    expect tab.is_visible("Key pose {name}")
    tab_to(tab, "Arc leaving key {key_name(min(index, shot.keys.size - 2))}", key: "shift+tab")
  }
}

test "Delete takes the key that has the focus, and not one that was selected before" {
  tab = open_with(simple_shot())
  tab_to(tab, "Key B")
  tab.press("enter")
  tab_to(tab, "Key C")
  tab.press("delete")
  expect key_frames(saved_shot(tab)) == [1, 9]
}

test "she can show every frame, in a hold, a pause and the rest at the end" {
  shot = level_shot(13, [(1, 100.0), (5, 108.0), (9, 108.0), (10, 112.0)])
  tab = open_with(shot)
  tab_to(tab, css(".bars"))
  for frame in 1..=13 {
    expect tab.has_text(css(".now"), "Frame {frame} of 13")
    expect tab.is_visible("Key pose {key_name(shot.key_before(frame))}")
    tab.press("right")
  }

  for (key, frame) in [("left", 12), ("shift+left", 2), ("home", 1)] {
    tab.press(key)
    expect tab.has_text(css(".now"), "Frame {frame} of 13")
  }
}

test "the arrows pan the stage each way, and leave the shot alone" {
  tab = open_with(simple_shot())
  tab_to(tab, css("#stage"))
  for (key, x, y) in [
    ("left", 1.0, 0.0), ("up", 0.0, 1.0), ("right", -1.0, 0.0), ("down", 0.0, -1.0),
  ] {
    before = middle_of(tab, "Key B")
    tab.press(key)
    moved = middle_of(tab, "Key B") - before
    expect moved.x * x + moved.y * y > 20.0
  }

  expect tab.is_disabled("Undo")
}
