// What a printout has on it, whatever else the page is showing.
import test_tabs { BrowserTab, css }
import ../steps { enter, open_with, simple_shot }

with test_tabs

fn has_chart_and_list(tab: BrowserTab) -> Bool {
  tab.texts(css(".sheet .pin text")).size == 9 and tab.texts(css(".exposures .hold")).size == 9
}

test "with the help open, the chart is printed and the help isn't" {
  tab = open_with(simple_shot())
  tab.click("How it works")
  expect tab.is_visible("Shape the arc.")
  tab.set_printing(true)
  expect not tab.is_visible("Shape the arc.") and has_chart_and_list(tab)
}
