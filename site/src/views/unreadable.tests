import test_tabs { BrowserTab, css, open_tab }
import ../steps { enter }

with test_tabs

fn notices(tab: BrowserTab) -> List<Text> {
  tab.texts(css(".unreadable p")).map(text => text.cut(',').0)
}

// It saves a new value over whatever is stored under `key`.
fn work_on(tab: BrowserTab, key: Str, frames: Int = 90) {
  if key == "shot" {
    enter(tab, "Frames", "{frames}")
  } else {
    tab.click("Shoot")
    tab.click("Taken")
  }
}

test "a save that can't be read is offered through edits and reloads, until she discards it" {
  key = each("shot", "shoot")
  tab = open_tab("/")
  expect notices(tab) == []
  tab.store(:unsent, key, "garbage", is_heard: false)
  tab.reload()
  expect notices(tab) == ["A saved {key} couldn't be read"]
  work_on(tab, key)
  saved = tab.stored(:unsent, key)
  tab.reload()
  tab.click("Download it")
  expect tab.downloads().map(file => file.text()) == ["garbage"]
  tab.click("Discard it")
  tab.click("Discard")
  expect notices(tab) == []
  tab.reload()
  expect notices(tab) == [] and saved != "garbage" and tab.stored(:unsent, key) == saved
}
