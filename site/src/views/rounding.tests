// Choosing a step, as she'd meet it. rules/rounding.tests has the rest of the figures.
import json
import test_tabs { BrowserTab, css }
import ../rules/helpers { in_thirds, rounded_to }
import ../page_helpers {
  call, carry_on, choose_file, choose_step, download_as, edit_key, listed, middle_of, open_preview,
  open_with, saved_shot, start_new, take_marks,
}

with test_tabs

const choice = "Round marks to"

fn on_whole_mm() -> BrowserTab {
  tab = open_with(in_thirds())
  choose_step(tab, "1 mm")
  tab
}

fn chosen(tab: BrowserTab) -> Text { tab.value(choice) }

test "each step that she chooses gives the list its marks" {
  tab = open_with(in_thirds())
  for (step, marks) in [
    ("1 mm", "100.0 103.0 107.0 110.0 113.0 117.0 120.0"),
    ("0.5 mm", "100.0 103.5 106.5 110.0 113.5 116.5 120.0"),
    ("0.1 mm", "100.0 103.3 106.7 110.0 113.3 116.7 120.0"),
  ] {
    choose_step(tab, step)
    expect tab.is_visible("Every move can be set") and listed(tab, "Across") == marks
  }
}

test "the sheet, both spreadsheets and Shoot have the rounded places" {
  set_time_limit(120s)
  tab = on_whole_mm()
  tab.set_printing(true)
  dots = tab.bounding_boxes(css(".sheet .pin .dot"))
  expect dots.map(dot => ((dot.x - dots[0].x) * 25.4 / 96.0).to_fixed(1)).join(" ")
    == "0.0 3.0 7.0 10.0 13.0 17.0 20.0"
  tab.set_printing(false)
  expect download_as(tab, "The list, for a spreadsheet").lines()[3] == "3,,5,2,107.0,100.0,6.7,3.3,"
  expect download_as(tab, "The list, for a Czech spreadsheet").replace(`"`, "").lines()[3]
    == "3;;5;2;107,0;100,0;6,7;3,3;"
  take_marks(tab, 1)
  expect call(tab) == "Mark 2 of 7 | 103.0 | 3.0 right | 100.0 | no change | Take 2 frames (3–4)"
  take_marks(tab, 1)
  expect call(tab) == "Mark 3 of 7 | 107.0 | 4.0 right | 100.0 | no change | Take 2 frames (5–6)"
}

test "the stage draws the rounded marks, and puts the puppet on them" {
  tab = on_whole_mm()
  dots = tab.bounding_boxes(css("#stage .pin .dot")).map(dot => dot.x + dot.width / 2.0)
  per_mm = (dots[6] - dots[0]) / 20.0
  expect dots.map(x => ((x - dots[0]) / per_mm).to_fixed(1)).join(" ")
    == "0.0 3.0 7.0 10.0 13.0 17.0 20.0"
  tab.click("Next mark")
  expect ((middle_of(tab, css("#stage .pointer")).x - dots[0]) / per_mm).to_fixed(1) == "3.0"
}

test "Undo reverses the choice of a step, which outlasts a reload" {
  tab = on_whole_mm()
  if each(true, false) { tab.click("Undo") } else { tab.press_in(choice, "control+z") }
  expect chosen(tab) == "tenth" and listed(tab, "Across").starts_with("100.0 103.3 ")
  tab.click("Redo")
  tab.reload()
  expect chosen(tab) == "whole" and listed(tab, "Across").starts_with("100.0 103.0 ")
}

test "her file and a straight move keep the step, and an example doesn't" {
  set_time_limit(120s)
  tab = on_whole_mm()
  file = download_as(tab, "The shot, to open again")
  start_new(tab, "A straight move")
  expect chosen(tab) == "whole" and saved_shot(tab).frame_count == 25
  start_new(tab, "A flourish of the hand")
  expect chosen(tab) == "tenth"
  choose_file(tab, "mine.json", file)
  expect chosen(tab) == "whole" and saved_shot(tab) == rounded_to(in_thirds(), 1.0)
}

test "an older file opens at 0.1, and one with another step is refused" {
  tab = on_whole_mm()
  file = download_as(tab, "The shot, to open again")
  choose_file(tab, "odd.json", file.replace(`"mark_step":1.0`, `"mark_step":0.3`))
  expect tab.is_visible("odd.json isn't a shot that this page can read.") and chosen(tab) == "whole"
  choose_file(tab, "old.json", file.replace(`"mark_step":1.0,`, ""))
  expect chosen(tab) == "tenth" and saved_shot(tab) == in_thirds()
}

test "carrying on gives rounded marks, in the preview, in Shoot and in the list" {
  set_time_limit(120s)
  tab = on_whole_mm()
  take_marks(tab, 2)
  edit_key(tab, "B", "Across, mm", "124")
  open_preview(tab)
  expect tab.texts(css(".new-marks dd"))[0] == "Mark 3, at 107.0 across and 100.0 up"
  tab.click("Accept")
  expect call(tab) == "Mark 3 of 7 | 107.0 | 4.0 right | 100.0 | no change | Take 2 frames (5–6)"
  tab.reload()
  expect listed(tab, "Across") == "100.0 103.0 107.0 111.0 116.0 120.0 124.0"
}

test "a shoot keeps its marks when the step changes, until she carries on" {
  set_time_limit(120s)
  tab = open_with(in_thirds())
  take_marks(tab, 2)
  choose_step(tab, "1 mm")
  tab.click("Shoot")
  expect call(tab).starts_with("Mark 3 of 7 | 106.7 | 3.4 right")
  expect tab.has_text(css(".call .warning"), "These are still the marks that you began with.")
  carry_on(tab)
  expect call(tab).starts_with("Mark 3 of 7 | 107.0 | 3.7 right")
  expect listed(tab, "Across") == "100.0 103.3 107.0 110.0 113.0 117.0 120.0"
}
