// Carrying on with a changed plan, as she'd meet it. rules/carrying.tests has more of the figures.
import json
import test_tabs { BoundingBox, BrowserTab, css, open_tab, wait }
import ../rules/examples
import ../rules/helpers { in_thirds, level_shot, simple_shot, with_key_at }
import ../page_helpers {
  call, carry_on, choose_step, edit_key, enter, listed, middle_of, now, open_carried_shoot,
  open_preview, open_with, rows, saved_shot, set, take_marks,
}

with test_tabs

const offer = "Carry on with the new plan"

fn facts(tab: BrowserTab) -> List<Text> { tab.texts(css(".new-marks dd")) }

fn with_taken(count: Int) -> BrowserTab {
  tab = open_with(simple_shot())
  take_marks(tab, count)
  tab
}

test "the preview shows the new marks, and they're the shoot's only if she accepts" {
  set_time_limit(120s)
  tab = with_taken(2)
  expect not tab.is_visible(offer)
  edit_key(tab, "B", "Across, mm", "122")
  saved = tab.stored(:unsent, "shoot")
  open_preview(tab)
  expect facts(tab) == ["Mark 3, at 110.0 across and 100.0 up", "6.0 mm", "7 marks", "None"]
  tab.press("t")
  tab.press("b")
  tab.click("Cancel")
  expect call(tab) == "Mark 3 of 9 | 108.0 | 4.0 right | 100.0 | no change | Take 2 frames (5–6)"
  expect tab.stored(:unsent, "shoot") == saved and tab.count(css(".call .alert")) == 1
  carry_on(tab)
  expect tab.is_focused(css(".call")) and tab.count(css("dialog")) == 0
  for _ in 0..2 {
    expect call(tab) == "Mark 3 of 9 | 110.0 | 6.0 right | 100.0 | no change | Take 2 frames (5–6)"
    expect tab.count(css(".call .alert")) == 0 and not tab.is_visible(offer)
    tab.reload()
    tab.click("Shoot")
  }

  expect saved_shot(tab) == with_key_at(simple_shot(), 1, 122.0)
  tab.click("Start again")
  expect tab.has_text(css("dialog"), "will forget the marks that you carried on with")
}

// Returns the reason that she's given.
fn be_refused(tab: BrowserTab) -> Text {
  saved = tab.stored(:unsent, "shoot")
  open_preview(tab)
  reason = tab.texts(css(".reason"))[0]
  expect not tab.is_visible("Accept")
  tab.click("Close")
  expect tab.stored(:unsent, "shoot") == saved and tab.is_visible(offer)
  reason
}

test "each refusal to carry on gives its figures, and changes nothing" {
  set_time_limit(120s)
  tab = with_taken(2)
  set(tab, "Jump limit, mm", "2")
  expect be_refused(tab)
    == "Mark 2 was held, and the jump from it would be 2.4 mm, against a limit of 2.0."
  edit_key(tab, "B", "On frame", "4")
  expect be_refused(tab).ends_with("Frame 4 was taken with no key.")
  take_marks(tab, 3)
  tab.store(:unsent, "shot", json.encode(with_key_at(simple_shot(), 1, 117.0)))
  expect be_refused(tab).ends_with("Frame 9 was taken as a key at 116.0 across and 100.0 up.")
  take_marks(tab, 4)
  tab.store(:unsent, "shot", json.encode(simple_shot()))
  set(tab, "Frames", "14")
  expect be_refused(tab).ends_with("15 frames are taken, and the plan has 14.")
}

test "a finished shoot can be carried on" {
  set_time_limit(120s)
  tab = with_taken(9)
  set(tab, "Frames", "20")
  open_preview(tab)
  expect facts(tab) == ["Mark 10, at 156.0 across and 100.0 up", "0.0 mm", "1 mark", "None"]
  tab.click("Accept")
  tab.reload()
  tab.click("Shoot")
  expect call(tab)
    == "Mark 10 of 10 | 156.0 | no change | 100.0 | no change | Take 5 frames (16–20)"
  expect tab.count(css(".call .alert")) == 0 and tab.is_visible("15 of 20 frames taken")
}

test "with no mark taken, the preview has the open plan's marks and no jump" {
  tab = with_taken(1)
  tab.click("Back")
  edit_key(tab, "A", "Across, mm", "98")
  open_preview(tab)
  expect facts(tab)
    == ["Mark 1, at 98.0 across and 100.0 up", "None, since no mark is taken", "9 marks", "None"]
  tab.click("Accept")
  expect call(tab) == "Mark 1 of 9, key A | 98.0 | 100.0 | Take 2 frames (1–2)"
}

test "she can carry on again, and neither Undo nor Back reverses it" {
  set_time_limit(120s)
  tab = with_taken(2)
  edit_key(tab, "B", "Across, mm", "122")
  carry_on(tab)
  take_marks(tab, 1)
  edit_key(tab, "B", "Across, mm", "112")
  enter(tab, "Gauge, mm", "1.5")
  open_preview(tab)
  left = rows(tab, table: ".new-marks")
  expect left[..2] == ["4 | 7–8 | 2 | 111.0 | 100.0", "B·5 | 9 | 1 | 112.0 | 100.0"]
  expect facts(tab)[2..] == ["6 marks", "2 moves"] and left.size == 6
  expect tab.texts(css(".new-marks li")) == [
    "The move to mark 4 is only 1.0 mm, and the gauge needs 1.5.",
    "The move to mark 5 is only 1.0 mm, and the gauge needs 1.5.",
  ]

  tab.click("Accept")
  for button in ["Plan", "Undo", "Undo", "Shoot", "Back", "Back"] { tab.click(button) }

  expect call(tab) == "Mark 2 of 9 | 104.0 | 4.0 right | 100.0 | no change | Take 2 frames (3–4)"
  expect tab.is_visible(offer)
  expect tab.has_text(css(".call .warning"), "These are still the marks that you carried on with.")
  take_marks(tab, 1)
  expect call(tab).starts_with("Mark 3 of 9 | 110.0")
  take_marks(tab, 1)
  expect call(tab).starts_with("Mark 4 of 9 | 111.0")
}

test "the preview leaves out the flags of moves that she has made" {
  tab = open_with(level_shot(4, [(1, 50.0), (2, 50.2), (3, 53.0)]))
  take_marks(tab, 2)
  edit_key(tab, "C", "Across, mm", "54")
  open_preview(tab)
  expect facts(tab) == ["Mark 3, at 54.0 across and 100.0 up", "3.8 mm", "1 mark", "None"]
}

test "the preview draws the taken marks apart from the new, and plays them all at the plan's rate" {
  set_time_limit(120s)
  tab = with_taken(2)
  edit_key(tab, "B", "Across, mm", "122")
  enter(tab, "Per second", "2")
  open_preview(tab)
  expect tab.texts(css("dialog .taken .pin text")) == ["A·1", "2"]
  expect tab.texts(css("dialog .new .pin text")).join(" ") == "3 4 B·5 6 7 8 C·9"
  expect tab.count(css("dialog .taken .arc")) == 1 and tab.count(css("dialog .new .arc")) == 7
  expect now(tab) == "Frame 4 of 15, mark 2, taken"
  tab.set_frame_rate(20)
  tab.click("Play")
  wait(1250ms)
  expect now(tab) == "Frame 6 of 15, mark 3, new"
  third = middle_of(tab, css("dialog .new .pin:first-child .dot"))
  expect (middle_of(tab, css("dialog .pointer")) - third).length() < 0.5
  wait(5s)
  tab.click("Stop")
  wait(2s)
  expect now(tab) == "Frame 1 of 15, mark 1, taken"
}

test "the preview opens stopped each time, and playing it leaves Plan's frame alone" {
  set_time_limit(120s)
  tab = open_with(in_thirds())
  take_marks(tab, 2)
  edit_key(tab, "B", "Across, mm", "124")
  tab.press_in(css(".bars"), "end")
  open_preview(tab)
  expect now(tab) == "Frame 4 of 13, mark 2, taken"
  tab.click("Play")
  wait(250ms)
  expect now(tab).ends_with("new")
  tab.click("Cancel")
  open_preview(tab)
  wait(250ms)
  expect now(tab) == "Frame 4 of 13, mark 2, taken" and tab.is_visible("Play")
  tab.click("Cancel")
  tab.click("Plan")
  expect now(tab) == "Frame 13 of 13, mark 7" and tab.is_visible("Play")
}

test "the preview fits a phone" {
  tab = with_taken(2)
  edit_key(tab, "B", "Across, mm", "122")
  tab.resize(360, 740)
  open_preview(tab)
  box = tab.bounding_box(css("dialog"))
  expect box.x >= 0.0
    and box.x + box.width <= 360.0
    and not tab.overflows_horizontally(css("dialog"))
    and not tab.overflows_horizontally(css("dialog .parts"))
}

fn is_inside(inner: BoundingBox, outer: BoundingBox) -> Bool {
  inner.y >= outer.y - 1.0 and inner.y + inner.height <= outer.y + outer.height + 1.0
}

test "on a phone, Accept and Cancel stay in view, and the list scrolls to its last mark" {
  set_time_limit(120s)
  tab = open_with(examples.flourish())
  take_marks(tab, 7)
  edit_key(tab, "B", "Up, mm", "230")
  (width, height) = each((375, 740), (740, 375))
  tab.resize(width, height)
  open_preview(tab)
  (box, buttons) =
    (tab.bounding_box(css("dialog")), tab.bounding_boxes(css("dialog footer button")))
  expect box.y >= 0.0 and box.y + box.height <= F64(height)
  expect buttons.size == 2 and buttons.all(button => is_inside(button, box))
  tab.scroll_by(css("dialog .parts"), 0.0, 2000.0)
  tab.scroll_by(css("dialog .marks-left"), 0.0, 5000.0)
  last = tab.bounding_box(css("dialog td", text: "D·52"))
  expect is_inside(last, tab.bounding_box(css("dialog .parts")))
  expect is_inside(last, tab.bounding_box(css("dialog .marks-left")))
  expect tab.bounding_boxes(css("dialog footer button")) == buttons
  expect buttons.all(button => button.y > last.y + last.height)
}

test "a double click on a button that's over Taken takes no mark" {
  tab = with_taken(2)
  edit_key(tab, "B", "Across, mm", "122")
  tab.resize(1280, 720)
  open_preview(tab)
  button = each("Accept", "Cancel")
  taken = tab.bounding_box(css(".done"))
  expect taken.y < middle_of(tab, button).y < taken.y + taken.height
  tab.double_click(button)
  expect tab.count(css("dialog")) == 0 and tab.is_visible("4 of 15 frames taken")
}

test "the preview follows another tab, and closes if that carries on" {
  set_time_limit(120s)
  tab = with_taken(2)
  edit_key(tab, "B", "Across, mm", "120")
  open_preview(tab)
  other = open_tab("/")
  take_marks(other, 1)
  expect facts(tab)[0] == "Mark 4, at 114.0 across and 100.0 up"
  carry_on(other)
  expect tab.count(css("dialog")) == 0 and call(tab).starts_with("Mark 4 of 9 | 114.0")
}

test "accepting changes no mark that another tab has only just taken" {
  tab = with_taken(3)
  three_taken = tab.stored(:unsent, "shoot") else ""
  tab.click("Back")
  edit_key(tab, "B", "Across, mm", "120")
  open_preview(tab)
  tab.store(:unsent, "shoot", three_taken, is_heard: false)
  tab.click("Accept")
  expect tab.stored(:unsent, "shoot") == three_taken
  expect facts(tab)[0] == "Mark 4, at 114.0 across and 100.0 up"
}

// The notice and the offer come and go together.
fn is_offered(tab: BrowserTab) -> Bool {
  tab.click("Shoot")
  expect tab.is_visible(offer) == tab.has_text(css(".call"), "still the marks that you carried on")
  tab.is_visible(offer)
}

test "once she has carried on, another step brings the offer, though the plan's marks are the same" {
  set_time_limit(120s)
  tab = open_carried_shoot()
  choose_step(tab, "1 mm")
  expect is_offered(tab)
  tab.reload()
  expect is_offered(tab) and call(tab).starts_with("Mark 3 of 7 | 107.4")
  choose_step(tab, "0.1 mm")
  expect not is_offered(tab)
  choose_step(tab, "1 mm")

  // As ever, what she picked in Chart is forgotten when she accepts.
  tab.click("Chart")
  tab.click("The open plan")
  carry_on(tab)
  expect not is_offered(tab) and tab.count(css(".call .alert")) == 0
  expect listed(tab, "Frames") == "1–2 3–4 5–6 7–8 9–10 11–12 13"
  expect listed(tab, "Across") == "100.0 103.3 107.0 112.0 116.0 120.0 124.0"
}

test "another step brings a finished shoot no offer, until she goes back" {
  set_time_limit(120s)
  tab = open_carried_shoot()
  take_marks(tab, 5)
  choose_step(tab, "1 mm")
  expect not is_offered(tab) and tab.is_visible("That's the shot")
  tab.click("Back")
  expect is_offered(tab)
}

test "a corrected limit brings the offer, which mends its warnings" {
  set_time_limit(120s)
  tab = open_carried_shoot()
  set(tab, "Jump limit, mm", "4")
  expect is_offered(tab) and tab.has_text(css(".figures"), "held, but the next jump is 4.2 mm")
  carry_on(tab)
  expect tab.count(css(".call .alert")) == 0
  expect listed(tab, "Frames") == "1–2 3–4 5 6 7 8 9 10 11 12 13"
  expect listed(tab, "Across")
    == "100.0 103.3 105.6 107.9 110.2 112.5 114.8 117.1 119.4 121.7 124.0"
  expect tab.count(css(".exposures .overheld")) == 0
}

test "a corrected gauge brings the offer, which clears its flags" {
  set_time_limit(120s)
  tab = open_carried_shoot(gauge: "5")
  set(tab, "Gauge, mm", "0.5")
  (frames, places) = (listed(tab, "Frames"), listed(tab, "Across"))
  expect tab.count(css(".exposures .flag")) == 6 and is_offered(tab)
  carry_on(tab)
  expect not is_offered(tab)
  expect listed(tab, "Frames") == frames and listed(tab, "Across") == places
  expect tab.count(css(".exposures .flag")) == 0
}
