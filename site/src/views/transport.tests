import test_tabs { css, wait }
import ../rules/helpers { simple_shot }
import ../page_helpers { enter, middle_of, now, open_with }

with test_tabs

test "Next mark and Previous mark go from mark to mark, and the puppet goes with them" {
  tab = open_with(simple_shot())
  tab.click("Previous mark")
  expect now(tab) == "Frame 1 of 15, mark 1"
  for _ in 0..4 { tab.click("Next mark") }

  expect now(tab) == "Frame 9 of 15, mark 5"
  expect (middle_of(tab, css(".pointer")) - middle_of(tab, "Key B")).length() < 0.5
  for _ in 0..6 { tab.click("Next mark") }

  expect now(tab) == "Frame 13 of 15, mark 9"
}

test "Play runs at the shot's rate, holds a pose for its frames, and loops" {
  var shot = simple_shot()
  shot.rate = 2
  tab = open_with(shot)
  tab.set_frame_rate(20)
  tab.click("Play")
  wait(750ms)
  expect now(tab) == "Frame 2 of 15, mark 1"
  expect (middle_of(tab, css(".pointer")) - middle_of(tab, "Key A")).length() < 0.5
  wait(8s)
  expect now(tab) == "Frame 3 of 15, mark 2"
  tab.click("Stop")
  wait(2s)
  expect now(tab) == "Frame 3 of 15, mark 2"
}

test "Play stops when she goes to another tab" {
  tab = open_with(simple_shot())
  tab.click("Play")
  expect tab.is_visible("Stop")
  tab.click("Chart")
  tab.click("Plan")
  stopped = now(tab)
  wait(250ms)
  expect now(tab) == stopped and tab.is_visible("Play")
}

test "Play follows a new rate and a new frame count while it's running" {
  var shot = simple_shot()
  shot.rate = 1
  tab = open_with(shot)
  tab.set_frame_rate(20)
  tab.click("Play")
  enter(tab, "Frames", "30")
  enter(tab, "Per second", "2")
  wait(9750ms)
  expect now(tab) == "Frame 20 of 30, mark 9"
}
