import test_tabs { BrowserTab, css, open_tab, wait }
import ../rules/helpers { level_shot, simple_shot }
import ../rules/measure { Place }
import ../rules/shot { Key, Shot }
import ../page_helpers { call, enter, middle_of, open_with, set, take_marks }

with test_tabs

test "Shoot calls each mark, the move to it and its frames, to the end" {
  var shot = level_shot(6, [(1, 100.0), (5, 92.0)])
  shot.reshape_key(1, Key { ..shot.keys[1], place: Place { x: 92.0, y: 106.0 } })
  tab = open_with(shot)
  tab.click("Shoot")
  expect call(tab) == "Mark 1 of 3, key A | 100.0 | 100.0 | Take 2 frames (1–2)"
  take_marks(tab, 1)
  expect call(tab) == "Mark 2 of 3 | 96.0 | 4.0 left | 103.0 | 3.0 up | Take 2 frames (3–4)"
  expect tab.is_visible("2 of 6 frames taken")
  second_dot = middle_of(tab, css(".picture .pin:not(.key) .dot"))
  expect (middle_of(tab, css(".pointer")) - second_dot).length() < 0.5
  take_marks(tab, 2)
  expect tab.is_visible("That's the shot") and tab.is_visible("6 of 6 frames taken")
  tab.click("Back")
  expect call(tab).starts_with("Mark 3 of 3, key B | 92.0")
}

test "a double press counts once, and a reload keeps her place" {
  tab = open_with(simple_shot())
  tab.click("Shoot")
  tab.double_click("Taken")
  tab.reload()
  tab.click("Shoot")
  expect call(tab).starts_with("Mark 2 of 9 | 104.0 | 4.0 right | 100.0 | no change")
}

test "a change to the plan doesn't move a shoot that has begun" {
  tab = open_with(simple_shot())
  take_marks(tab, 2)
  expect tab.count(css(".call .alert")) == 0
  set(tab, "Jump limit, mm", "3")
  tab.click("Shoot")
  expect call(tab).starts_with("Mark 3 of 9 | 108.0")
  expect tab.has_text(css(".call .alert"), "The plan has changed since you began.")
  tab.click("Start again")
  tab.press("escape")
  expect tab.is_visible("4 of 15 frames taken")
  tab.click("Start again")
  tab.click("Start from mark 1")
  expect call(tab).starts_with("Mark 1 of 13") and tab.count(css(".call .alert")) == 0
}

test "going back to mark 1 keeps the marks that she began with, until she starts again" {
  tab = open_with(simple_shot())
  take_marks(tab, 1)
  set(tab, "Across, mm", "90")
  tab.click("Shoot")
  tab.click("Back")
  expect call(tab) == "Mark 1 of 9, key A | 100.0 | 100.0 | Take 2 frames (1–2)"
  tab.click("Start again")
  expect tab.has_text(css("dialog"), "will forget the marks that you began with")
  tab.click("Start from mark 1")
  expect call(tab) == "Mark 1 of 13, key A | 90.0 | 100.0 | Take 1 frame (1)"
  expect tab.is_disabled("Start again")
}

// The first move is 3.1 mm along the arc, and a little less in the straight line that a gauge sees.
test "a coarser gauge flags the next move of a shoot that has begun, and she's told" {
  tab = open_tab("/")
  take_marks(tab, 1)
  before = call(tab)
  set(tab, "Name of the shot", "Wave")
  tab.click("Shoot")
  expect tab.count(css(".call .alert")) == 0
  set(tab, "Gauge, mm", "4")
  tab.click("Shoot")
  expect call(tab).starts_with(before)
    and tab.texts(css(".call .alert")) == [
      "The plan has changed since you began. The marks are the same, but they're now flagged by your new limits.",
      "The move to this mark is only 3.0 mm, and the gauge needs 4.0.",
    ]
}

test "the marks that she began with outlast further photographs, and get the new gauge's flags" {
  tab = open_with(simple_shot())
  take_marks(tab, 1)
  set(tab, "Jump limit, mm", "3")
  enter(tab, "Gauge, mm", "4.1")
  take_marks(tab, 2)
  tab.click("Back")
  tab.reload()
  tab.click("Shoot")
  expect call(tab).starts_with("Mark 3 of 9 | 108.0")
  expect tab.has_text(css(".call .warning"), "These are still the marks that you began with.")
  expect tab.is_visible("The move to this mark is only 4.0 mm, and the gauge needs 4.1.")
  expect tab.is_visible(
    "This mark is held, but the next jump is 4.0 mm, and the jump limit is 3.0."
  )
}

// The shot is open, its first mark is taken, and the jump limit is then changed.
fn begin_and_set_limit(shot: Shot, limit: Str) -> BrowserTab {
  tab = open_with(shot)
  take_marks(tab, 1)
  set(tab, "Jump limit, mm", limit)
  tab.click("Shoot")
  tab
}

fn alarms(tab: BrowserTab) -> List<Text> { tab.texts(css(".figures .alert")) }

test "a hold before a jump that's over her new limit has a warning before she takes it" {
  set_time_limit(120s)
  limit = each("3.9", "4.0", "20")
  tab = begin_and_set_limit(simple_shot(), limit)
  expect call(tab)
    .starts_with("Mark 2 of 9 | 104.0 | 4.0 right | 100.0 | no change | Take 2 frames (3–4)")
  for mark in 2..=9 {
    expect call(tab).starts_with("Mark {mark} of 9")
    if limit == "3.9" and mark <= 4 {
      expect alarms(tab)
        == ["This mark is held, but the next jump is 4.0 mm, and the jump limit is 3.9."]
    } else {
      expect alarms(tab) == []
    }

    take_marks(tab, 1)
  }
}

test "a shoot's jolt goes by her new limit, and a pause has no warning" {
  tab = begin_and_set_limit(level_shot(6, [(1, 100.0), (4, 100.0), (5, 105.0), (6, 108.0)]), "4")
  tab.click("Plan")
  tab.click("Key D")
  enter(tab, "Across, mm", "109")
  tab.click("Shoot")
  tab.click("Back")
  expect call(tab) == "Mark 1 of 4, key A | 100.0 | 100.0 | Take 3 frames (1–3)"
  take_marks(tab, 2)
  expect call(tab).starts_with("Mark 3 of 4, key C | 105.0")
  expect alarms(tab)
    == ["The move to this mark is 5.0 mm from standing still, over the jump limit."]
  take_marks(tab, 1)
  expect call(tab).starts_with("Mark 4 of 4, key D | 108.0")
}

test "a flag shows when its move is the one to make" {
  tab = open_with(level_shot(3, [(1, 50.0), (2, 50.2), (3, 53.0)]))
  tab.click("Shoot")
  expect tab.count(css(".call .alert")) == 0
  take_marks(tab, 1)
  expect tab.is_visible("The move to this mark is only 0.2 mm, and the gauge needs 0.5.")
}

test "two tabs keep one place in the shoot" {
  tab = open_with(simple_shot())
  other = open_tab("/")
  tab.click("Shoot")
  other.click("Shoot")
  take_marks(tab, 1)
  take_marks(other, 1)
  expect tab.is_visible("4 of 15 frames taken") and other.is_visible("4 of 15 frames taken")
}

test "with storage full, she can go on shooting" {
  tab = open_with(simple_shot())
  tab.click("Shoot")
  tab.set_storage_full(true)
  take_marks(tab, 3)
  tab.click("Back")
  expect call(tab).starts_with("Mark 3 of 9")
}
