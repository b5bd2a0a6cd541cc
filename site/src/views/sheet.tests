// What a printout has on it, whatever else the page is showing.
import json
import test_tabs { BrowserTab, css, wait }
import ../rules/helpers { simple_shot, with_pauses }
import ../rules/sheets { Paper }
import ../page_helpers { are_apart, carry_on, edit_key, enter, open_preview, open_with, take_marks }

with test_tabs

fn has_chart_and_list(tab: BrowserTab) -> Bool {
  tab.texts(css(".sheet .pin text")).size == 9 and tab.texts(css(".exposures .hold")).size == 9
}

test "with the help open, the chart is printed and the help isn't" {
  tab = open_with(simple_shot())
  tab.click("How it works")
  expect tab.is_visible("Shape the arc.")
  tab.set_printing(true)
  expect not tab.is_visible("Shape the arc.") and has_chart_and_list(tab)
}

type Extra = help | question | menu | toast | tooltip | unreadable_save | failed_save

fn bring_up(tab: BrowserTab, extra: Extra) {
  match extra {
    :help => tab.click("How it works")
    :question => {
      tab.click("New")
      tab.click("A straight move")
    }
    :menu => tab.click("Save")
    :toast => enter(tab, "Frames", "")
    :tooltip => tab.hover("Gauge, mm")
    :unreadable_save => tab.store(:unsent, "shoot", "garbage")
    :failed_save => {
      tab.set_storage_full(true)
      enter(tab, "Per second", "25")
      enter(tab, "Per second", "24")
    }
  }

  wait(2s)
}

// All its words, and where the sheet and the list are.
fn printout(tab: BrowserTab) -> Text {
  tab.set_printing(true)
  expect has_chart_and_list(tab)
  boxes = tab.bounding_boxes(css(".sheet, .exposures")).map(box => "{box.x} {box.y} {box.height}")
  printed = "{tab.screen()} {boxes.join(", ")}"
  tab.set_printing(false)
  printed
}

test "no dialog, menu or notice changes the printout" {
  set_time_limit(120s)
  extra = Extra.all[each(0..Extra.all.size)]
  tab = open_with(simple_shot())
  (screen, plain) = (tab.screen(), printout(tab))
  bring_up(tab, extra)
  expect tab.screen() != screen and printout(tab) == plain
}

const long_title = "KAŠPÁREK MÁVÁ NA MLYNÁŘE A MLYNÁŘKU, ZÁBĚR 12, DRUHÁ KAMERA."

// The title is on the sheet, with at least 2 mm between it and the words on its right.
fn is_title_clear(tab: BrowserTab) -> Bool {
  (sheet, title) = (tab.bounding_box(css("svg.sheet")), tab.bounding_box(css(".sheet .name")))
  number = tab.bounding_box(css(".sheet .number"))
  title.x >= sheet.x - 1.0
    and title.x + title.width + 7.5 < number.x
    and number.x + number.width < sheet.x + sheet.width + 1.0
}

test "a long title is clear of the sheet's number, and the sheet is still at full size" {
  tab = open_with(simple_shot())
  enter(tab, "Name of the shot", each(long_title, "W".repeat(60)))
  tab.click("Chart")
  tab.type("Paper", "A4, tall")
  tab.click("How it works")
  tab.set_printing(true)
  expect tab.texts(css(".sheet .number")) == ["Sheet 1 of 1"] and is_title_clear(tab)
  expect has_chart_and_list(tab) and not tab.is_visible("Shape the arc.")
  expect (tab.bounding_box(css(".ruler")).width * 25.4 / 96.0).to_fixed(1) == "100.0"
}

// A file can have a longer title than the field takes, and a shoot puts more words beside it.
test "any title is clear of the sheet's number on every paper" {
  set_time_limit(120s)
  tab = open_with(simple_shot())
  tab.click("Shoot")
  tab.click("Taken")
  tab.click("Chart")
  var shot = simple_shot()
  shot.jump_limit = each(6.0, 3.0)
  for paper in Paper.all {
    tab.type("Paper", paper.label)
    tab.set_printing(true)
    for title in ["Wave", long_title, "W".repeat(60), "—".repeat(60), "Mává ".repeat(200)] {
      shot.title = title
      tab.store(:unsent, "shot", json.encode(shot))
      expect is_title_clear(tab) and tab.bounding_box(css(".sheet .name")).width > 30.0
    }

    tab.set_printing(false)
  }
}

test "the preview isn't printed, and a long title is clear of where she carried on" {
  set_time_limit(120s)
  tab = open_with(simple_shot())
  enter(tab, "Name of the shot", long_title)
  tab.click("Chart")
  tab.type("Paper", "A4, tall")
  take_marks(tab, 2)
  edit_key(tab, "B", "Across, mm", "122")
  plain = printout(tab)
  open_preview(tab)
  expect printout(tab) == plain
  tab.click("Cancel")
  carry_on(tab)
  tab.set_printing(true)
  expect tab.texts(css(".sheet .number"))
    == ["The shoot's marks · Carried on from frame 5 · Sheet 1 of 1"]
  expect is_title_clear(tab) and tab.bounding_box(css(".sheet .name")).width > 30.0
}

// On each sheet, the line with the holds ends at least 2 mm short of the count of flags.
fn are_facts_clear(tab: BrowserTab) -> Bool {
  (facts, flags) = (tab.bounding_boxes(css(".facts")), tab.bounding_boxes(css(".sheet .flags")))
  every i, box in facts { box.x + box.width + 7.5 < flags[i].x }
}

test "with seven pauses, the frames, limit, gauge and flags can be read on every paper" {
  set_time_limit(120s)
  tab = open_with(with_pauses(7, 120))
  tab.click("Chart")
  for paper in Paper.all {
    tab.type("Paper", paper.label)
    tab.set_printing(true)
    expect tab.has_text(
      css(".facts"),
      "120 frames at 24 a second · jump limit 6.0 mm · gauge 6.0 mm",
    )
    expect tab.texts(css(".sheet .flags")) == ["14 flagged"] and are_facts_clear(tab)
    expect (tab.bounding_box(css(".ruler")).width * 25.4 / 96.0).to_fixed(1) == "100.0"
    tab.set_printing(false)
  }
}

test "a sum of any length is clear of the flags on every paper, and is whole or just its total" {
  set_time_limit(5m)
  tab = open_with(simple_shot())
  tab.click("Chart")
  for paper in Paper.all {
    tab.type("Paper", paper.label)
    tab.set_printing(true)
    for pauses in 1..=25 {
      var shot = with_pauses(pauses, 600, move_frames: 1)
      (shot.jump_limit, shot.gauge) = (100.0, 100.0)
      tab.store(:unsent, "shot", json.encode(shot))
      holds = tab.texts(css(".facts"))[0].cut_text(" at 24").0
      expect holds == "Hand · 600 frames" or holds == "Hand · holds {sum_of_holds(Plan(shot))}"
      expect are_facts_clear(tab)
    }

    tab.set_printing(false)
  }
}
