// What the page tests share: ways to open the page, to work it, and to read back what it shows.
import json
import test_tabs { BrowserTab, css, open_blank_tab, wait }
import ./rules/helpers { in_thirds }
import ./rules/shot { Shot }
import ./rules/vector { Vector }

pub fn open_with(shot: Shot, language: Str = "en") -> BrowserTab {
  tab = open_blank_tab()
  tab.set_language(language)
  tab.visit("/")
  tab.store(:unsent, "shot", json.encode(shot))
  tab.reload()
  tab
}

pub fn saved_shot(tab: BrowserTab) -> Shot {
  json.try_decode<Shot>(tab.stored(:unsent, "shot") else "") else panic("no shot is saved")
}

// The number of marks, the holds, the arc's length and the time.
pub fn figures(tab: BrowserTab) -> List<Text> { tab.texts(css(".desk .summary dd")) }

// The frame and the mark that Plan is showing, or the preview if that's open.
pub fn now(tab: BrowserTab) -> Text { tab.texts(css(".now"))[0] }

// All that Shoot says about the mark to take, with the move to it and any warning.
pub fn call(tab: BrowserTab) -> Text { tab.texts(css(".figures :is(h2, dd, p)")).join(" | ") }

// The cells of each row in a table of marks. That's Chart's list, unless another is named.
pub fn cells(tab: BrowserTab, table: Str = ".exposures") -> List<List<Text>> {
  tab.texts(css("{table} tbody td"))
    .filter(cell => not cell.is_empty())
    .chunks(tab.count(css("{table} thead th")))
    .map(row => row.map(cell => Text(cell)))
    .list()
}

pub fn rows(tab: BrowserTab, table: Str = ".exposures") -> List<Text> {
  cells(tab, table: table).map(row => row.join(" | "))
}

// Goes to Chart, and reads down one column of its list.
pub fn listed(tab: BrowserTab, heading: Str) -> Text {
  tab.click("Chart")
  column = tab.texts(css(".exposures thead th")).find(heading) else panic("there's no such column")
  cells(tab).map(row => Text(row[column])).join(" ")
}

pub fn middle_of(tab: BrowserTab, target: Str) -> Vector {
  box = tab.bounding_box(target)
  Vector { x: box.x + box.width / 2.0, y: box.y + box.height / 2.0 }
}

// Whether no match of one selector lies over any match of another.
pub fn are_apart(tab: BrowserTab, one: Str, other: Str) -> Bool {
  others = tab.bounding_boxes(css(other))
  not tab.bounding_boxes(css(one)).any(box => others.any(under => box.overlaps(under)))
}

pub fn move_to(tab: BrowserTab, point: Vector) { tab.point_at(css(".app"), point.x, point.y) }

// Presses at a point of the window, and moves by some pixels without letting go.
pub fn start_drag(tab: BrowserTab, from: Vector, by: Vector) {
  move_to(tab, from)
  tab.pointer_down()
  move_to(tab, from + by / 2.0)
  move_to(tab, from + by)
}

pub fn drag_by(tab: BrowserTab, target: Str, by: Vector) {
  start_drag(tab, middle_of(tab, target), by)
  tab.pointer_up()
}

// Goes to Shoot, and takes some marks.
pub fn take_marks(tab: BrowserTab, count: Int) {
  tab.click("Shoot")
  for _ in 0..count {
    tab.click("Taken")
    wait(1s)
  }
}

// Goes to Plan, and fills in a field there.
pub fn set(tab: BrowserTab, field: Str, text: Str) {
  tab.click("Plan")
  enter(tab, field, text)
}

// Goes to Plan, and chooses what the marks are rounded to.
pub fn choose_step(tab: BrowserTab, step: Str) {
  tab.click("Plan")
  tab.type("Round marks to", step)
}

// Goes to Plan, and enters one of a key's figures.
pub fn edit_key(tab: BrowserTab, name: Str, field: Str, text: Str) {
  tab.click("Plan")
  tab.click("Key {name}")
  enter(tab, field, text)
}

pub fn open_preview(tab: BrowserTab) {
  tab.click("Shoot")
  tab.click("Carry on with the new plan")
}

pub fn carry_on(tab: BrowserTab) {
  open_preview(tab)
  tab.click("Accept")
}

// She has taken two marks, moved B from 120 to 124, and carried on. Shoot calls 107.4 next.
pub fn open_carried_shoot(gauge: Str = "0.5") -> BrowserTab {
  tab = open_with(in_thirds())
  take_marks(tab, 2)
  edit_key(tab, "B", "Across, mm", "124")
  enter(tab, "Gauge, mm", gauge)
  carry_on(tab)
  tab
}

pub fn enter(tab: BrowserTab, field: Str, text: Str) {
  tab.type(field, text)
  tab.press("enter")
}

// Makes a choice under New.
pub fn start_new(tab: BrowserTab, choice: Str) {
  tab.click("New")
  tab.click(choice)
}

// Makes a choice under Save, and gives the text of the file that's downloaded.
pub fn download_as(tab: BrowserTab, choice: Str) -> Text {
  tab.click("Save")
  tab.click(choice)
  (tab.downloads().last() else panic("a file is downloaded")).text()
}

pub fn choose_file(tab: BrowserTab, name: Str, contents: [u8]) {
  tab.add_file(name, "application/json", contents)
  tab.type(css("input[type=file]"), name)
}
