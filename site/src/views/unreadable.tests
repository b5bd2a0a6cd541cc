import test_tabs { BrowserTab, css, open_tab, wait }
import ../page_helpers { set, take_marks }

with test_tabs

fn notices(tab: BrowserTab) -> List<Text> {
  tab.texts(css(".unreadable p")).map(text => text.cut(',').0)
}

// It saves a new value over whatever is stored under `key`.
fn work_on(tab: BrowserTab, key: Str, frames: Int = 90) {
  if key == "shot" { set(tab, "Frames", "{frames}") } else { take_marks(tab, 1) }
}

test "a save that can't be read is offered through edits and reloads, until she discards it" {
  key = each("shot", "shoot")
  tab = open_tab("/")
  expect notices(tab) == []
  tab.store(:unsent, key, "garbage", is_heard: false)
  tab.reload()
  expect notices(tab) == ["A saved {key} couldn't be read"]
  work_on(tab, key)
  saved = tab.stored(:unsent, key)
  tab.reload()
  tab.click("Download it")
  expect tab.downloads().map(file => file.text()) == ["garbage"]
  tab.click("Discard it")
  tab.click("Discard")
  expect notices(tab) == []
  tab.reload()
  wait(2s)
  expect notices(tab) == [] and saved != "garbage" and tab.stored(:unsent, key) == saved
}

fn button_of(index: Int, label: Str) -> Text {
  css(".unreadable:nth-child({index + 1}) button", text: label)
}

// What each notice's download holds.
fn offered(tab: BrowserTab) -> List<Text> {
  before = tab.downloads().size
  for index in 0..notices(tab).size { tab.click(button_of(index, "Download it")) }

  tab.downloads()[before..].map(file => file.text())
}

fn discard(tab: BrowserTab, index: Int) {
  tab.click(button_of(index, "Discard it"))
  tab.click("Discard")
}

test "every text that couldn't be read is offered in every tab, until that one is discarded" {
  set_time_limit(120s)
  key = each("shot", "shoot")
  (tab, other) = (open_tab("/"), open_tab("/"))
  texts = ["", "null", "Kašpárek\n", `{"shot":{"keys":[]}}`, `{"marks":[]}`, `{"title":"cut o`]
  for index, text in texts {
    tab.store(:unsent, key, text)
    if index % 2 == 0 { tab.reload() }
    expect notices(tab).size == index + 1 and notices(other).size == index + 1
    if index + 1 < texts.size {
      work_on(if index < 3 { tab } else { other }, key, frames: 90 + index)
    }
  }

  tab.reload()
  var left = offered(tab)
  expect left.sorted() == texts.map(text => "{text}").sorted()
  while not left.is_empty() {
    index = left.size / 2
    discard(tab, index)
    _ = left.remove(index)
    expect notices(other).size == left.size

    // Chromium allows a tab only ten downloads in a burst.
    if left.size <= 4 { expect offered(other) == left }
  }

  work_on(tab, key)
  tab.reload()
  expect notices(tab) == []
}

test "the same text is offered for a shot and for a shoot, and is kept unless she's sure" {
  tab = open_tab("/")
  for key in ["shot", "shoot"] { tab.store(:unsent, key, "garbage") }

  tab.click(button_of(0, "Discard it"))
  tab.press("escape")
  expect notices(tab) == ["A saved shot couldn't be read", "A saved shoot couldn't be read"]
  discard(tab, 0)
  tab.reload()
  expect notices(tab) == ["A saved shoot couldn't be read"]
}

test "with storage full, the text is still offered, and discarding it keeps her edits" {
  tab = open_tab("/")
  tab.store(:unsent, "shot", "garbage")
  tab.set_storage_full(true)
  work_on(tab, "shot")
  expect offered(tab) == ["garbage"]
  discard(tab, 0)
  expect notices(tab) == [] and tab.value("Frames") == "90"
}

test "a text that there's no room to copy isn't saved over" {
  text = "garbage ".repeat(400_000)
  tab = open_tab("/")
  tab.store(:unsent, "shot", text)
  work_on(tab, "shot")
  tab.reload()
  expect offered(tab).map(offer => offer == text) == [true]
}
