import test_tabs { BrowserTab, css, wait }
import ../rules/helpers { key_frames, simple_shot }
import ../page_helpers { enter, figures, open_with, saved_shot }

with test_tabs

test "her limit decides which poses are held" {
  tab = open_with(simple_shot())
  enter(tab, "Jump limit, mm", "20")
  expect figures(tab)[1] == "1 × 3 + 6 × 2 = 15 frames"
  enter(tab, "Jump limit, mm", "19.9")
  expect figures(tab)[1] == "1 × 3 + 4 × 2 + 4 × 1 = 15 frames"
  enter(tab, "Jump limit, mm", "3.9")
  expect figures(tab)[1] == "1 × 3 + 12 × 1 = 15 frames"
}

test "a new frame count leaves the keys on their frames, and can't cut one off" {
  tab = open_with(simple_shot())
  enter(tab, "Frames", "25")
  enter(tab, "Per second", "10")
  expect figures(tab)[1..] == ["1 × 13 + 4 × 2 + 4 × 1 = 25 frames", "56.0 mm", "2.50 s"]
  enter(tab, "Frames", "12")
  expect tab.is_visible("Key C is on frame 13. Move it earlier to shorten the shot.")
  expect tab.value("Frames") == "25" and key_frames(saved_shot(tab)) == [1, 9, 13]
}

test "an entry that's blank or out of range changes nothing" {
  tab = open_with(simple_shot())
  for (field, text) in [
    ("Frames", "601"), ("Frames", ""), ("Per second", "0"), ("Gauge, mm", "0"),
    ("Jump limit, mm", "-2"),
  ] {
    enter(tab, field, text)
  }

  expect saved_shot(tab) == simple_shot()
}

test "the name and the part are saved" {
  tab = open_with(simple_shot())
  enter(tab, "Name of the shot", " Špalíček, shot 12 ")
  expect tab.count(css(".cheek")) == 0
  tab.click("Head")
  tab.reload()
  expect tab.value("Name of the shot") == "Špalíček, shot 12" and tab.count(css(".cheek")) == 1
}

// What the page says about an entry, once its earlier notices have gone.
fn answer_to(tab: BrowserTab, field: Str, text: Str) -> List<Text> {
  wait(6s)
  enter(tab, field, text)
  tab.texts(css(".toast")).map(toast => toast.replace(" ×", ""))
}

test "a refused entry is told what's allowed, goes back, and is no change to undo" {
  tab = open_with(simple_shot())
  for (field, text, words, shown) in [
    ("Gauge, mm", "4.25", "Enter 0.1 to 100 mm, in tenths.", "0.5"),
    ("Jump limit, mm", "", "Enter 0.1 to 100 mm, in tenths.", "6.0"),
    ("Frames", "601", "Enter 13 to 600 frames, as a whole number.", "15"),
    ("Across, mm", "801", "Enter 0 to 800 mm, in tenths.", "100.0"),
  ] {
    expect answer_to(tab, field, text) == [words] and tab.value(field) == shown
  }

  expect tab.is_disabled("Undo")
}

test "a decimal comma or point is taken in any language" {
  tab = open_with(simple_shot(), language: each("en", "cs"))
  enter(tab, "Gauge, mm", each("0,3", "0.3"))
  expect saved_shot(tab).gauge == 0.3 and tab.value("Gauge, mm") == "0.3"
}

// With key B selected, each field's words, the ends of its range, and what's just outside those.
table NumberField | label: Str       | words: Str                                   | least: Str | most: Str | under: Str | over: Str {
  frames          | "Frames"         | "Enter 13 to 600 frames, as a whole number." | "13"       | "600"     | "12"       | "601"
  rate            | "Per second"     | "Enter 1 to 60 frames a second, as a whole number." | "1" | "60"      | "0"        | "61"
  jump_limit      | "Jump limit, mm" | "Enter 0.1 to 100 mm, in tenths."            | "0.1"      | "100.0"   | "0"        | "100.1"
  gauge           | "Gauge, mm"      | "Enter 0.1 to 100 mm, in tenths."            | "0.1"      | "100.0"   | "0"        | "100.1"
  frame           | "On frame"       | "Key B can be on frames 2 to 12."            | "2"        | "12"      | "1"        | "13"
  across          | "Across, mm"     | "Enter 0 to 800 mm, in tenths."              | "0.0"      | "800.0"   | "-0.1"     | "800.1"
  up              | "Up, mm"         | "Enter 0 to 500 mm, in tenths."              | "0.0"      | "500.0"   | "-0.1"     | "500.1"
}

test "every number field takes just what its words allow, and says them for anything else" {
  set_time_limit(120s)
  field = NumberField.all[each(0..NumberField.all.size)]
  tab = open_with(simple_shot())
  expect tab.count(css("input[inputmode]")) == NumberField.all.size
  tab.click("Key B")
  shown = tab.value(field.label)
  for text in [field.under, field.over, "", " ", "many", "4,25", "1,2.3", "99999999999999999999"] {
    expect answer_to(tab, field.label, text).has(field.words) and tab.value(field.label) == shown
  }

  expect tab.is_disabled("Undo")
  for text in [field.least, field.most] {
    before = saved_shot(tab)
    expect answer_to(tab, field.label, " {text.replace(".", ",")} ") == []
    expect tab.value(field.label) == text and saved_shot(tab) != before
  }
}
