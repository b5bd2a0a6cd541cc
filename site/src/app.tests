import test_tabs { css, open_tab }

test "the first screen has a planned move on it" with test_tabs {
  tab = open_tab("/")
  expect tab.count(css(".arc")) == 3
  expect tab.texts(css(".summary dd"))[0] == "{tab.count(css(".stage .pin"))}"
  expect tab.texts(css(".summary dd"))[1].ends_with("= 72 frames")
}
