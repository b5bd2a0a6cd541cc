import test_tabs { css, open_tab, wait }
import ./rules/helpers { in_thirds, key_frames, simple_shot }
import ./rules/vector { Vector }
import ./page_helpers {
  figures, middle_of, move_to, open_carried_shoot, open_with, saved_shot, start_drag,
}

with test_tabs

test "the first screen has a planned move on it" {
  tab = open_tab("/")
  expect tab.count(css(".arc")) == 3 and tab.is_visible("Drag the arc to bend it")
  expect figures(tab)[0] == "{tab.count(css(".stage .pin"))}"
  expect figures(tab)[1].ends_with("= 72 frames")
}

test "the keys that the help lists do what it says" {
  tab = open_with(simple_shot())
  for key in [".", ".", ",", "k"] { tab.press(key) }

  expect key_frames(saved_shot(tab)) == [1, 3, 9, 13]
  tab.press("delete")
  expect key_frames(saved_shot(tab)) == [1, 9, 13]
  tab.press("ctrl+z")
  expect key_frames(saved_shot(tab)) == [1, 3, 9, 13]
  tab.press("ctrl+shift+z")
  tab.press("p")
  expect key_frames(saved_shot(tab)) == [1, 9, 13] and tab.is_visible("Stop")
  tab.click("Shoot")
  tab.press("t")
  expect tab.is_visible("2 of 15 frames taken")
  tab.press("b")
  expect tab.is_visible("0 of 15 frames taken")
}

test "keys leave the plan alone in a field, in the help and on another tab" {
  tab = open_with(simple_shot())
  tab.click("Key B")
  tab.press_in("Name of the shot", "delete")
  tab.click("How it works")
  tab.press("delete")
  tab.click("Close")
  tab.click("Shoot")
  tab.press("delete")
  expect saved_shot(tab) == simple_shot()
}

test "what she has typed in any field is saved, however she leaves it" {
  set_time_limit(120s)
  way = each("reload", "Key C", "Key C on frame 13", css(".bars"))
  tab = open_with(simple_shot())
  fields = [
    "Name of the shot", "Frames", "Per second", "Jump limit, mm", "Gauge, mm",
    "On frame", "Across, mm", "Up, mm",
  ]

  expect tab.count(css("input:not([type])")) == fields.size
  for field in fields {
    before = saved_shot(tab)
    tab.click("Key B")
    tab.type(field, if field == "On frame" { "5" } else { "50" })
    if way == "reload" { tab.reload() } else { tab.tap(way) }
    expect saved_shot(tab) != before
  }
}

test "a key that's held down takes one mark" {
  tab = open_with(simple_shot())
  tab.click("Shoot")
  tab.key_down("t")
  wait(1s)
  tab.key_repeat("t")
  expect tab.is_visible("2 of 15 frames taken")
}

test "deleting the key that's being dragged ends the drag" {
  tab = open_with(simple_shot())
  from = middle_of(tab, "Key B")
  start_drag(tab, from, Vector { y: -60.0 })
  tab.press("delete")
  move_to(tab, from + Vector { y: -90.0 })
  tab.pointer_up()
  expect key_frames(saved_shot(tab)) == [1, 13] and figures(tab)[2] == "56.0 mm"
}

test "saved text that can't be read gives the first example" {
  tab = open_tab("/")
  tab.store(:unsent, "shot", `{"frame_count":3,"keys":[]}`)
  tab.reload()
  expect tab.value("Name of the shot") == "A flourish of the hand"
}

test "with storage full, she can go on planning" {
  tab = open_with(simple_shot())
  tab.set_storage_full(true)
  tab.press_in("Key C", "right")
  tab.press_in("Key C", "right")
  expect figures(tab)[2] == "58.0 mm"
}

test "each tab fits a phone" {
  tab = open_tab("/")
  tab.resize(360, 740)
  for name in ["Chart", "Shoot", "Plan"] {
    tab.click(name)
    expect not tab.overflows_horizontally(css("html"))
  }
}

test "the page survives being poked at random" {
  set_time_limit(120s)
  open_with(simple_shot()).run_random_steps(80)
}

test "Undo goes back over her last 200 changes, and no further" {
  set_time_limit(5m)
  tab = open_with(in_thirds())
  tab.focus("Key B")
  for _ in 0..201 { tab.press("right") }

  expect saved_shot(tab).keys[1].place.x == 321.0
  for _ in 0..200 { tab.press("ctrl+z") }

  expect saved_shot(tab).keys[1].place.x == 121.0 and tab.is_disabled("Undo")
}

test "Undo and Redo are off in Shoot, and keep their history for Plan and Chart" {
  set_time_limit(120s)
  tab = open_carried_shoot()
  tab.click("Taken")
  expect tab.is_disabled("Undo") and tab.is_disabled("Redo")
  tab.click("Back")
  expect tab.texts(css(".figures h2")) == ["Mark 3 of 7"]
  for name in ["Plan", "Chart"] {
    for (button, across) in [("Undo", "120.0"), ("Redo", "124.0")] {
      tab.click("Shoot")
      expect tab.is_disabled(button)
      tab.click(name)
      tab.click(button)
      expect "{saved_shot(tab).keys[1].place.x}" == across
    }
  }
}

test "in Shoot, no button of the bar and no shortcut changes the plan by itself" {
  set_time_limit(120s)
  tab = open_with(simple_shot())
  for key in ["right", "right", "ctrl+z"] { tab.press_in("Key B", key) }

  before = saved_shot(tab)
  tab.click("Shoot")
  for command in Tab.all.flat_map(commands_for) {
    tab.press(command.keys.replace("mod", "ctrl"))
    expect saved_shot(tab) == before
  }

  buttons = ["New", "Open", "Save", "Undo", "Redo", "How it works"]
  expect tab.count(css(".bar .end button")) == buttons.size
  for button in buttons {
    if tab.is_enabled(button) { tab.click(button) }
    tab.press("escape")
    expect saved_shot(tab) == before
  }
}

test "in Shoot, whatever mentions Undo sends her to Plan" {
  tab = open_with(simple_shot())
  tab.click("Shoot")
  var mentions = Set<Text>()
  for button in ["How it works", "Close", "New", "A straight move", "Replace it"] {
    tab.click(button)

    // The button's own name is in brackets, and is no message.
    for line in tab.screen().replace("[Undo", "[").lines() {
      if line.lower_ascii().contains("undo") { _ = mentions.add(line) }
    }
  }

  expect mentions.size == 3
  for line in mentions { expect line.contains("Plan") }
}
