import json
import test_tabs { BrowserTab, css, wait }
import ../rules/examples
import ../rules/helpers { level_shot, simple_shot }
import ../rules/measure { Across }
import ../rules/shot { Frame, Shot }
import ../rules/vector { Vector }
import ../page_helpers {
  call, carry_on, cells, download_as, edit_key, enter, listed, middle_of, open_carried_shoot,
  open_preview, open_with, rows, saved_shot, set, take_marks,
}

with test_tabs

// CSS has 96 pixels to the inch.
fn in_mm(pixels: F64) -> Text { (pixels * 25.4 / 96.0).abs().to_fixed(1) }

fn middles(tab: BrowserTab, selector: Str) -> List<Vector> {
  tab.bounding_boxes(css(selector))
    .map(box => Vector { x: box.x + box.width / 2.0, y: box.y + box.height / 2.0 })
}

test "the list has each mark's frames, hold, place and next move" {
  tab = open_with(simple_shot())
  tab.click("Chart")
  expect rows(tab) == [
    "A·1 | 1–2 | 2 | 100.0 | 100.0 | 0.0 | 4.0",
    "2 | 3–4 | 2 | 104.0 | 100.0 | 4.0 | 4.0",
    "3 | 5–6 | 2 | 108.0 | 100.0 | 8.0 | 4.0",
    "4 | 7–8 | 2 | 112.0 | 100.0 | 12.0 | 4.0",
    "B·5 | 9 | 1 | 116.0 | 100.0 | 16.0 | 10.0",
    "6 | 10 | 1 | 126.0 | 100.0 | 26.0 | 10.0",
    "7 | 11 | 1 | 136.0 | 100.0 | 36.0 | 10.0",
    "8 | 12 | 1 | 146.0 | 100.0 | 46.0 | 10.0",
    "C·9 | 13–15 | 3 | 156.0 | 100.0 | 56.0 | –",
  ]

  expect tab.texts(css(".facts")) == [
    "Hand · holds 1 × 3 + 4 × 2 + 4 × 1 = 15 frames at 24 a second · jump limit 6.0 mm · gauge 0.5 mm",
  ]
}

test "printing from the plan gives the latest chart at full size, the right way up" {
  tab = open_with(simple_shot())
  tab.click("Key C")
  enter(tab, "Up, mm", "130")
  tab.set_printing(true)
  expect not tab.is_visible("Play") and not tab.is_visible("Print")
  dots = tab.bounding_boxes(css(".sheet .pin .dot"))
  expect dots.map(dot => in_mm(dot.x - dots[0].x)).join(" ")
    == "0.0 4.0 8.0 12.0 16.0 26.0 36.0 46.0 56.0"
  expect in_mm(dots[0].y - dots[8].y) == "30.0" and dots[8].y < dots[0].y
  expect in_mm(tab.bounding_box(css(".ruler")).width) == "100.0"
  expect tab.texts(css(".sheet .pin text")).join(" ") == "A·1 2 3 4 B·5 6 7 8 C·9"
}

test "the printed arc and the graph paper's figures line up with the marks" {
  tab = open_with(simple_shot())
  tab.set_printing(true)
  key_a = middles(tab, ".sheet .pin .dot")[0]
  arcs = tab.bounding_boxes(css(".printed-arc"))
  expect arcs.map(arc => "{in_mm(arc.x - key_a.x)} for {in_mm(arc.width)}")
    == ["0.0 for 16.0", "16.0 for 40.0"]

  // A figure's box depends on the font, so it's only on its line to the nearest pixel.
  expect (middle_of(tab, css(".sheet .across", text: "100")).x - key_a.x).abs() < 1.0
  expect (middle_of(tab, css(".sheet .up", text: "100")).y - key_a.y).abs() < 1.0
}

// Both sheets show mark 11, which is on the line where their tiles meet.
test "sheets that are joined at their crosses agree on where a mark is" {
  tab = open_with(level_shot(21, [(1, 100.0), (21, 400.0)]))
  tab.set_printing(true)
  (dots, crosses) = (middles(tab, ".sheet .pin .dot"), middles(tab, ".cross"))
  on_first = dots[10] - crosses[1]
  on_second = dots[13] - crosses[4]
  expect in_mm(on_first.x) == "0.0" and in_mm((on_first - on_second).length()) == "0.0"
}

// The window stands in for the narrowest paper, which leaves 190 mm between its margins.
test "nothing that's printed is wider than the paper, which would shrink the chart" {
  tab = open_with(simple_shot())
  enter(tab, "Name of the shot", "W".repeat(60))
  tab.click("Chart")
  tab.type("Paper", "A4, tall")
  tab.resize(718, 1000)
  tab.set_printing(true)
  expect not tab.overflows_horizontally(css("html"))
  expect not tab.overflows_horizontally(css(".chart"))
}

test "the longest list is printed whole, even from the plan" {
  set_time_limit(60s)
  tab = open_with(level_shot(600, [(1, 0.0), (600, 800.0)]))
  enter(tab, "Jump limit, mm", "1")
  tab.set_printing(true)
  expect tab.texts(css(".exposures .hold")).size == 600

  // A real printout starts from the rows that were drawn for the screen, so those have to be all.
  tab.set_printing(false)
  tab.click("Chart")
  expect tab.count(css(".exposures .hold")) == 600
}

test "flags are on the sheet and in the list" {
  tab = open_with(level_shot(7, [(1, 50.0), (2, 50.3), (6, 50.3), (7, 60.0)]))
  tab.click("Chart")
  expect tab.texts(css(".exposures .flag")) == ["Too small: 0.3 apart", "Jolt from still"]
  expect rows(tab).map(row => row.contains("Too small")) == [true, false, false, false]
  expect rows(tab).map(row => row.contains("Jolt")) == [false, false, true, false]
  expect tab.texts(css(".sheet .pin.flagged text")) == ["A·1", "C·3"]
  expect tab.texts(css(".sheet .pin.held text")) == ["B·2"]
  expect tab.count(css(".sheet .pin.flagged .triangle")) == 2
  expect tab.texts(css(".sheet .flags")) == ["2 flagged"]
    and tab.count(css(".sheet .pin.flagged")) == 2
}

test "a wide move takes several sheets, and fewer of a larger paper" {
  tab = open_with(level_shot(21, [(1, 100.0), (21, 400.0)]))
  tab.click("Chart")
  expect tab.count(css("svg.sheet")) == 2 and tab.count(css(".cross")) == 8

  // The tiles meet at mark 11, and each sheet shows 17 mm more, which takes in one more mark.
  expect tab.texts(css(".sheet .pin text")).join(" ")
    == "A·1 2 3 4 5 6 7 8 9 10 11 12 10 11 12 13 14 15 16 17 18 19 20 B·21"
  tab.type("Paper", "A3, wide")
  tab.reload()
  tab.set_printing(true)
  expect in_mm(tab.bounding_box(css("svg.sheet")).width) == "399.0"
}

test "Chart says when marks are too crowded to number" {
  tab = open_with(level_shot(200, [(1, 100.0), (200, 110.0)]))
  tab.click("Chart")
  missing = 101 - tab.count(css(".sheet .pin text"))
  expect tab.is_visible(
    "{missing} marks are too crowded to number on the chart. The list has every one."
  )
}

test "a chart that's printed in the middle of a shoot says if its marks aren't the shoot's" {
  tab = open_with(simple_shot())
  tab.click("Shoot")
  tab.click("Taken")
  set(tab, "Jump limit, mm", "3")
  tab.click("Shoot")
  tab.set_printing(true)
  expect tab.has_text(css("svg.sheet"), "These aren't the marks of the shoot")
}

test "the printout says when marks have no number" {
  tab = open_with(level_shot(97, [(1, 100.0), (97, 148.0)]))
  tab.set_printing(true)
  expect tab.has_text(css("svg.sheet"), "too crowded to number")
}

// The Chart tab has this many warnings, and each printed sheet has the same ones.
fn expect_warnings(tab: BrowserTab, count: Int) {
  tab.click("Chart")
  shown = tab.texts(css(".chart .alert"))
  expect shown.size == count
  tab.click("Plan")
  tab.set_printing(true)
  on_each_sheet = List.filled(tab.count(css("svg.sheet")), shown).flat_map(each_one => each_one)
  expect tab.texts(css(".sheet .caution")) == on_each_sheet
  tab.set_printing(false)
}

test "every sheet has the tab's warnings, and one about a shoot just while it calls other marks" {
  set_time_limit(120s)
  tab = open_with(level_shot(2, [(1, 100.0), (2, 400.0)]))
  taken = each(0, 1, 2)
  take_marks(tab, taken)
  set(tab, "Gauge, mm", "2")
  expect_warnings(tab, 0)
  enter(tab, "Across, mm", "99")
  expect_warnings(tab, if taken == 1 { 1 } else { 0 })
  tab.store(:unsent, "shot", json.encode(level_shot(97, [(1, 100.0), (96, 110.0), (97, 400.0)])))
  expect_warnings(tab, if taken == 1 { 2 } else { 1 })
}

// The simple shot's first mark is taken, and the plan then has a limit that allows none of its
// holds.
fn open_mid_shoot() -> BrowserTab {
  tab = open_with(simple_shot())
  tab.click("Shoot")
  tab.click("Taken")
  set(tab, "Jump limit, mm", "3")
  tab.reload()
  tab.click("Chart")
  tab
}

test "she can print the chart that she's shooting, until she starts again" {
  tab = open_mid_shoot()
  expect rows(tab).size == 13 and tab.texts(css(".sheet .source")) == ["The open plan's marks"]
  expect tab.texts(css(".chart .alert"))
    == ["These aren't the marks of the shoot that you've begun."]
  tab.click("The shoot")
  tab.click("Plan")
  tab.set_printing(true)
  dots = middles(tab, ".sheet .pin .dot")
  expect dots.map(dot => in_mm(dot.x - dots[0].x)).join(" ")
    == "0.0 4.0 8.0 12.0 16.0 26.0 36.0 46.0 56.0"
  expect tab.texts(css(".chart .source")) == ["The shoot's marks", "The shoot's marks"]
  expect tab.texts(css(".sheet .caution"))
    == ["4 marks in squares are held before too long a jump."]
  expect tab.texts(css(".sheet .pin:has(.square) text")) == ["A·1", "2", "3", "4"]
  expect rows(tab).map(row => row.contains("Held before too long a jump"))
    == [true, true, true, true, false, false, false, false, false]
  tab.set_printing(false)
  tab.click("Shoot")
  tab.click("Start again")
  tab.click("Start from mark 1")
  tab.click("Chart")
  expect not tab.is_visible("The shoot") and not tab.is_visible("The open plan")
  tab.set_printing(true)
  expect tab.count(css(".sheet .pin")) == 13 and rows(tab).size == 13
}

// Each mark's number, place and frames, and whether it has a warning, from the first to the last.
fn called_marks(tab: BrowserTab) -> List<Text> {
  var marks = List<Text>()
  tab.click("Shoot")
  tab.click("Back")
  while not tab.is_disabled("Taken") {
    place = tab.texts(css(".figures .large")).join(" ")
    frames = tab.texts(css(".take small"))[0]
    is_warned = tab.has_text(css(".figures"), "This mark is held")
    marks.push("{marks.size + 1} {place} {frames} {is_warned}")
    tab.click("Taken")
    wait(1s)
  }

  marks
}

test "whatever is open, the shoot's sheets and list have just the marks that Shoot calls" {
  set_time_limit(120s)
  hers = level_shot(9, [(1, 100.0), (5, 108.0), (7, 108.0), (8, 108.3), (9, 400.0)])
  var stricter = copy hers, moved = copy hers
  stricter.jump_limit = 3.0
  moved.retime_key(1, 4)
  tab = open_with(hers)
  tab.click("Shoot")
  tab.click("Taken")
  tab.store(:unsent, "shot", json.encode(each(stricter, moved, examples.bow())))
  tab.reload()
  tab.click("Chart")
  tab.click("The shoot")
  tab.set_printing(true)
  printed = cells(tab).map(row => {
    number = row[0].cut_text("·").1 else row[0]
    "{number} {row[3]} {row[4]} ({row[1]}) {row[6].contains("Held")}"
  })

  dots = middles(tab, ".leaf:nth-last-child(2) .pin .dot")
  expect dots.map(dot => in_mm(dot.x - dots[0].x)).join(" ") == "0.0 4.0 8.0 8.0 8.3"
  expect tab.texts(css(".sheet .pin text")).join(" ") == "A·1 2 B·3 C·4 D·5 E·6"
  expect tab.texts(css(".sheet .pin.flagged text")) == ["C·4"]
  expect tab.texts(css(".exposures .flag")) == ["Too small: 0.3 apart"]
  expect tab.texts(css(".sheet .source")) == ["The shoot's marks", "The shoot's marks"]
  expect tab.count(css(".sheet .square")) == printed.count(mark => mark.ends_with("true"))
  tab.set_printing(false)
  expect printed == called_marks(tab)
}

test "choosing the shoot leaves the spreadsheet alone, and doesn't carry over to the next shoot" {
  tab = open_mid_shoot()
  tab.click("The shoot")
  expect download_as(tab, "The list, for a spreadsheet").lines().size == 1 + 13
  tab.click("Shoot")
  tab.click("Start again")
  tab.click("Start from mark 1")
  tab.click("Taken")
  set(tab, "Jump limit, mm", "6")
  tab.click("Chart")
  expect tab.attribute("The open plan", "aria-pressed") == "true" and rows(tab).size == 9
}

// She takes two marks, and carries on with one of key B's figures changed.
fn open_carried_on(field: Str, text: Str) -> BrowserTab {
  tab = open_with(simple_shot())
  take_marks(tab, 2)
  edit_key(tab, "B", field, text)
  carry_on(tab)
  tab.click("Chart")
  tab
}

fn on_sheet_and_list(frame: Int) -> List<Text> { List.filled(2, "Carried on from frame {frame}") }

test "once she has carried on, the chart opens on the shoot, until the plan's marks change" {
  set_time_limit(120s)
  tab = open_carried_on("Across, mm", "122")
  tab.reload()
  tab.click("Chart")
  expect listed(tab, "Across") == "100.0 104.0 110.0 116.0 122.0 130.5 139.0 147.5 156.0"
  expect tab.texts(css(".carrying")) == on_sheet_and_list(5)
  expect tab.attribute("The shoot", "aria-pressed") == "true"
    and tab.count(css(".chart .alert")) == 0
  tab.click("The open plan")
  expect listed(tab, "Across").starts_with("100.0 105.5") and tab.count(css(".carrying")) == 0
  tab.reload()
  edit_key(tab, "B", "Across, mm", "120")
  tab.click("Chart")
  expect listed(tab, "Across").starts_with("100.0 105.0") and tab.count(css(".carrying")) == 0
  tab.click("The shoot")
  expect tab.texts(css(".carrying")) == on_sheet_and_list(5)

  // What she picks before she carries on again is forgotten.
  tab.click("The open plan")
  take_marks(tab, 1)
  carry_on(tab)
  tab.click("Chart")
  expect listed(tab, "Across").starts_with("100.0 104.0 110.0 115.0 120.0")
  expect tab.texts(css(".carrying")) == on_sheet_and_list(7)
  tab.click("The open plan")
  expect listed(tab, "Across").starts_with("100.0 105.0") and tab.count(css(".carrying")) == 0
}

test "the carried-on chart warns of just the taken holds, and stays when the shoot is finished" {
  set_time_limit(120s)
  tab = open_carried_on("Jump limit, mm", "3")
  expect listed(tab, "Across")
    == "100.0 104.0 106.4 108.8 111.2 113.6 116.0 126.0 136.0 146.0 156.0"
  expect tab.texts(css(".sheet .pin:has(.square) text")) == ["A·1"]
  take_marks(tab, 9)
  expect tab.is_visible("That's the shot")
  tab.click("Chart")
  expect rows(tab).size == 11 and tab.is_visible("The open plan")
}

test "the printed arc goes through the taken marks, and bends to the new ones" {
  set_time_limit(120s)
  tab = open_carried_on("Up, mm", "112")
  expect rows(tab)[2..5] == [
    "3 | 5–6 | 2 | 108.0 | 104.0 | 9.7 | 5.6",
    "4 | 7–8 | 2 | 112.0 | 108.0 | 15.3 | 5.7",
    "B·5 | 9 | 1 | 116.0 | 112.0 | 21.0 | 10.4",
  ]

  tab.set_printing(true)
  key_a = middles(tab, ".sheet .pin .dot")[0]
  arcs = tab.bounding_boxes(css(".printed-arc"))
  expect arcs[..3].map(arc => "{in_mm(arc.x + arc.width - key_a.x)} {in_mm(arc.y - key_a.y)}")
    == ["4.0 0.0", "8.0 4.0", "12.0 8.0"]
}

test "if carrying on gives just the open plan's marks, there's one chart, which says where" {
  set_time_limit(120s)
  tab = open_with(simple_shot())
  take_marks(tab, 3)
  set(tab, "Frames", "20")
  edit_key(tab, "C", "On frame", "17")
  carry_on(tab)
  expect call(tab) == "Mark 4 of 13 | 112.0 | 4.0 right | 100.0 | no change | Take 2 frames (7–8)"
  tab.click("Chart")
  expect rows(tab).size == 13 and not tab.is_visible("The shoot")
  expect tab.texts(css(".carrying")) == on_sheet_and_list(7)
}

test "a new title, rate or part goes on the open plan's sheet, and leaves a carried shoot alone" {
  set_time_limit(120s)
  tab = open_carried_shoot()
  set(tab, "Name of the shot", "Wave")
  enter(tab, "Per second", "12")
  tab.click("Head")
  tab.click("Shoot")
  expect call(tab).starts_with("Mark 3 of 7 | 107.4") and tab.count(css(".call .alert")) == 0
  expect not tab.is_visible("Carry on with the new plan")
  tab.click("Chart")
  expect tab.attribute("The shoot", "aria-pressed") == "true"
  expect not tab.has_text(css("svg.sheet"), "Wave")
  expect tab.has_text(css(".facts"), "Hand") and tab.has_text(css(".facts"), "at 24 a second")
  tab.click("The open plan")
  expect tab.texts(css(".sheet .name")) == ["Wave"]
  expect tab.has_text(css(".facts"), "Head") and tab.has_text(css(".facts"), "at 12 a second")
}

test "Undo in Chart reverses the last change to the plan, and leaves the paper as she chose it" {
  set_time_limit(120s)
  tab = open_carried_shoot()
  tab.click("Chart")
  tab.type("Paper", "A3, tall")
  tab.click("Undo")
  tab.reload()
  tab.click("Chart")
  expect saved_shot(tab).keys[1].place.x == 120.0 and tab.value("Paper") == "a3_tall"
}

// The test browser's scroll bars take up no room, so those that do have to be tried by hand.
fn expect_whole(tab: BrowserTab, table: Str) {
  for width in [1024, 1366, 1920] {
    tab.resize(width, 768)
    expect not tab.overflows_horizontally(css("{table} :is(th, td, b)"))
    expect not tab.overflows_horizontally(css("html, {table}"))
    box = tab.bounding_box(css("{table} table"))
    expect box.x >= 0.0 and box.x + box.width <= F64(width)
  }
}

test "the flourish's list is whole, with no sideways scrolling" {
  tab = open_with(examples.flourish())
  tab.click("Chart")
  expect rows(tab)[0].ends_with("| 3.1") and tab.is_visible("Too small: 0.5 apart")
  expect_whole(tab, ".exposure-table")
}

// It has 600 frames, with three digits in its marks' numbers, keys past Z, a long arc and both
// flags.
fn widest_shot() -> Shot {
  var stops: List<(Frame, Across)> = [(1, 0.0)]
  places: List<Across> = [800.0, 800.0, 0.0, 88.8]
  for i in 0..64 { stops.push((Frame(348 + 4 * i), places[i % 4])) }

  var shot = level_shot(600, stops)
  (shot.title, shot.jump_limit, shot.gauge) = ("W".repeat(60), 100.0, 100.0)
  shot
}

test "the widest figures, flags and warnings are whole, in the list and in the preview" {
  set_time_limit(120s)
  tab = open_with(widest_shot())
  take_marks(tab, 1)
  var stricter = widest_shot()
  stricter.jump_limit = 6.0
  tab.store(:unsent, "shot", json.encode(stricter))
  tab.click("Chart")
  tab.click("The shoot")
  for words in ["W2·", "Too small: 44.4 apart", "Jolt from still", "Held before too long a jump"] {
    expect tab.has_text(css(".exposures"), words)
  }

  expect_whole(tab, ".exposure-table")
  open_preview(tab)
  expect_whole(tab, ".marks-left")
}

test "the carried shoot's warnings are whole at a limit of 4" {
  set_time_limit(120s)
  tab = open_carried_shoot()
  edit_key(tab, "B", "Jump limit, mm", "4")
  tab.click("Chart")
  expect tab.count(css(".exposures .overheld")) == 5
  expect_whole(tab, ".exposure-table")
}
