// The example in README.md, which has to give the figures that it shows.
import test_tabs { css, open_tab }
import ./page_helpers { call, carry_on, edit_key, figures, listed, start_new, take_marks }

with test_tabs

test "the README's example goes from plan to chart to shoot with the figures that it shows" {
  set_time_limit(120s)
  tab = open_tab("/")
  start_new(tab, "A straight move")
  expect figures(tab) == ["13", "12 × 2 + 1 × 1 = 25 frames", "90.0 mm", "1.04 s"]
  expect tab.value("Jump limit, mm") == "12.0" and tab.value("Gauge, mm") == "1.0"

  expect listed(tab, "Across")
    == "180.0 187.5 195.0 202.5 210.0 217.5 225.0 232.5 240.0 247.5 255.0 262.5 270.0"
  expect listed(tab, "Up") == List.filled(13, "150.0").join(" ")
  expect tab.value("Paper") == "a4" and tab.count(css("svg.sheet")) == 1

  tab.click("Shoot")
  expect call(tab) == "Mark 1 of 13, key A | 180.0 | 150.0 | Take 2 frames (1–2)"
  take_marks(tab, 2)
  expect call(tab).starts_with("Mark 3 of 13 | 195.0")

  edit_key(tab, "B", "Across, mm", "290")
  carry_on(tab)
  expect call(tab).starts_with("Mark 3 of 13 | 196.8")
  expect listed(tab, "Across").starts_with("180.0 187.5 196.8 ")
}
