import test_tabs { BrowserTab, css, role }
import ../rules/helpers { key_frames, level_shot, simple_shot }
import ../page_helpers {
  choose_file, download_as, enter, figures, middle_of, open_with, saved_shot, start_new,
}

with test_tabs

test "a saved shot opens again as it was" {
  tab = open_with(simple_shot())
  enter(tab, "Name of the shot", "Wave")
  _ = download_as(tab, "The shot, to open again")
  kept = saved_shot(tab)
  start_new(tab, "Kašpárek takes a bow")
  expect saved_shot(tab) == examples.bow()
  [file] = tab.downloads() else panic("there should be one download")
  choose_file(tab, file.name, file.body)
  expect file.name == "Wave.json" and saved_shot(tab) == kept
}

test "a file that isn't a shot, or breaks a rule, changes nothing" {
  tab = open_with(simple_shot())
  choose_file(tab, "photo.json", [0xff, 0xd8])
  expect tab.is_visible("photo.json isn't a shot that this page can read.")
  choose_file(
    tab,
    "cut.json",
    json.encode(simple_shot()).replace(`"frame_count":15`, `"frame_count":12`),
  )
  expect tab.is_visible("cut.json isn't a shot that this page can read.")
  expect saved_shot(tab) == simple_shot()
}

test "the list downloads for a spreadsheet" {
  tab = open_with(simple_shot())
  _ = download_as(tab, "The list, for a spreadsheet")
  [file] = tab.downloads() else panic("there should be one download")
  expect file.name == "Shot.csv" and file.text().lines()[5] == "5,B,9,1,116.0,100.0,16.0,10.0,"
}

test "the list downloads for a Czech spreadsheet" {
  tab = open_with(level_shot(3, [(1, 50.0), (2, 50.3), (3, 53.0)]))
  _ = download_as(tab, "The list, for a Czech spreadsheet")
  [file] = tab.downloads() else panic("there should be one download")
  expect file.name == "Shot.csv"
  expect file.text().replace(`"`, "").lines() == [
    "Mark;Key;First frame;Hold;Across mm;Up mm;Along mm;Next move mm;Flag",
    "1;A;1;1;50,0;100,0;0,0;0,3;Too small: 0,3 apart",
    "2;B;2;1;50,3;100,0;0,3;2,7;",
    "3;C;3;1;53,0;100,0;3,0;;",
  ]
}

test "a new shot keeps her limits, and Undo brings the old one back into view" {
  tab = open_with(simple_shot())
  enter(tab, "Gauge, mm", "0.3")
  tab.click("Key C")
  before = middle_of(tab, "Key C")
  start_new(tab, "A straight move")
  tab.click("Replace it")
  expect figures(tab)[2] == "90.0 mm" and tab.value("Gauge, mm") == "0.3"
  tab.click("Undo")
  expect figures(tab)[2] == "56.0 mm" and middle_of(tab, "Key C") == before
}

test "her shot outlasts a look at the examples and a reload" {
  tab = open_with(simple_shot())
  start_new(tab, "Kašpárek takes a bow")
  tab.reload()
  expect key_frames(saved_shot(tab)) == [1, 9, 13]
}

// Way 0 is to open a file, and the others are the choices under New.
fn replace_shot(tab: BrowserTab, way: Int) {
  if way == 0 {
    return choose_file(tab, "old.json", json.encode(simple_shot()))
  }

  tab.click("New")
  choices = tab.texts(role(:menuitem))
  expect choices.size == 4
  tab.click(choices[way - 1])
}

test "no way to replace a shot loses a change that's in no file, unless she agrees" {
  set_time_limit(120s)
  way = each(0..5)
  tab = open_with(simple_shot())
  _ = download_as(tab, "The shot, to open again")
  tab.press_in("Key C", "right")
  _ = download_as(tab, "The list, for a spreadsheet")
  hers = saved_shot(tab)
  replace_shot(tab, way)
  tab.press("escape")
  expect saved_shot(tab) == hers
  replace_shot(tab, way)
  tab.click("Replace it")
  expect saved_shot(tab) != hers
}

test "a shot that's in a file, or is as it was opened, is replaced without a question" {
  tab = open_with(simple_shot())
  _ = download_as(tab, "The shot, to open again")
  for way in [1, 0, 2, 3, 4] {
    before = saved_shot(tab)
    replace_shot(tab, way)
    expect saved_shot(tab) != before
  }

  tab.reload()
  replace_shot(tab, 3)
  expect saved_shot(tab) == examples.bow()
}
