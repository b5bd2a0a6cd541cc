// Planning with only a keyboard. These reach each control by Tab, as she would have to.
import test_tabs { BrowserTab, css, role }
import ../rules/helpers { key_frames }
import ../steps { middle_of, open_with, saved_shot, simple_shot }

with test_tabs

fn tab_to(tab: BrowserTab, target: Str, key: Str = "tab") {
  for _ in 0..60 {
    if tab.is_focused(target) { break }
    tab.press(key)
  }

  expect tab.is_focused(target)
}

fn is_in_sight(tab: BrowserTab, target: Str) -> Bool {
  (stage, point) = (tab.bounding_box(css("#stage")), middle_of(tab, target))
  stage.x < point.x < stage.x + stage.width and stage.y < point.y < stage.y + stage.height
}

test "she can get to the panel of a key in the middle" {
  tab = open_with(simple_shot())
  tab_to(tab, "Key B")
  tab.press("enter")
  tab_to(tab, "Across, mm")
  expect tab.value("Across, mm") == "116.0"
}

test "she can add a key after the last one" {
  tab = open_with(simple_shot())
  tab_to(tab, css(".bars"))
  tab.press("end")
  tab.press("k")
  expect key_frames(saved_shot(tab)) == [1, 9, 13, 15]
}

test "she can zoom in on the start of the move" {
  tab = open_with(simple_shot())
  tab_to(tab, role(:button, "Zoom in"))
  for _ in 0..2 { tab.press("enter") }

  expect not is_in_sight(tab, "Key A")
  tab_to(tab, css("#stage"), key: "shift+tab")
  for _ in 0..3 { tab.press("left") }

  expect is_in_sight(tab, "Key A")
}
