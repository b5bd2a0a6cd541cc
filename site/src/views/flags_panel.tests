import test_tabs { css, open_tab }
import ../rules/helpers { level_shot, simple_shot }
import ../page_helpers { enter, open_with }

with test_tabs

test "moves below the gauge are flagged in the list, on the arc and on the timeline" {
  tab = open_with(simple_shot())
  enter(tab, "Gauge, mm", "4")
  expect tab.is_visible("Every move can be set") and tab.count(css(".desk .pin.flagged")) == 0
  enter(tab, "Gauge, mm", "4.1")
  expect tab.is_visible("4 moves are flagged")
  expect tab.texts(css(".flags li p"))[3] == "Mark 4 to 5 is only 4.0 mm, and the gauge needs 4.1."
  expect tab.texts(css(".desk .pin.flagged text")) == ["A·1", "2", "3", "4"]
  expect tab.count(css(".timeline .flagged")) == 4
  tab.click("Mark 3 to 4")
  expect tab.is_visible("Frame 5 of 15, mark 3")
}

test "easing less mends the first screen's flag" {
  tab = open_tab("/")
  expect tab.is_visible("1 move is flagged")
  tab.click(css(".flags button", text: "Ease less"))
  expect tab.is_visible("Every move can be set") and tab.is_visible("Spacing C to D")
}

test "if no ease would mend a flag, Ease less says what would" {
  tab = open_with(level_shot(5, [(1, 50.0), (5, 50.4)]))
  tab.click("Ease less at mark 1")
  expect tab.is_visible(
    "Even steps from A to B are too small too. Give it fewer frames, or a longer arc."
  )
  expect tab.is_disabled("Undo")
}

test "a jump out of a pause is flagged" {
  tab = open_with(level_shot(6, [(1, 50.0), (5, 50.0), (6, 59.0)]))
  expect tab.texts(css(".flags li"))
    == ["Mark 2 to 3 is 9.0 mm from standing still, over the jump limit."]
}
