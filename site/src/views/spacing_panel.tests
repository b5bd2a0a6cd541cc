import test_tabs { BrowserTab, css }
import ../rules/ease { Handle, shaped }
import ../rules/helpers { level_shot, simple_shot }
import ../page_helpers { drag_by, figures, middle_of, open_with, saved_shot, start_drag }

with test_tabs

// How far up the ladder each rung is, in hundredths.
fn rungs(tab: BrowserTab) -> Text {
  heights = tab.bounding_boxes(css(".rung circle")).map(box => box.y)
  heights.map(y => ((heights[0] - y) / 1.5).to_fixed(0)).join(" ")
}

test "the ladder has the selected stretch's marks" {
  tab = open_with(simple_shot())
  expect tab.is_visible("16.0 mm in 8 frames") and rungs(tab) == "0 25 50 75 100"
  expect tab.texts(css(".rung text")) == ["A·1", "B·5"]
  tab.click("Key C")
  expect tab.is_visible("Spacing B to C") and tab.is_visible("40.0 mm in 4 frames")
}

// With these handles, the distance is 3t² - 2t³, which is 16% at a quarter of the time.
test "pulling the handles flat bunches the marks at both keys" {
  tab = open_with(simple_shot())
  drag_by(tab, "Ease at the start", Vector { y: 60.0 })
  drag_by(tab, "Ease at the end", Vector { y: -49.5 })
  ease = saved_shot(tab).keys[0].ease
  expect ease.leaving == Handle { time: 33, distance: 0 } and ease.arriving.distance == 100
  expect rungs(tab) == "0 16 50 84 100"
}

test "a preset changes only the selected stretch, and twice is one change to undo" {
  tab = open_with(simple_shot())
  tab.click("Key B")
  tab.double_click("Slow in")
  expect tab.texts(css(".presets [aria-pressed=true]")) == ["Slow in"]
  expect saved_shot(tab).keys.map(key => key.ease == Preset.slow_in.ease) == [false, true, false]
  tab.click("Undo")
  expect tab.is_disabled("Undo") and tab.texts(css(".presets [aria-pressed=true]")) == ["Even"]
}

test "a stretch that's kept on ones has no holds" {
  tab = open_with(simple_shot())
  tab.click("Keep this stretch on ones")
  expect figures(tab)[1] == "1 × 3 + 12 × 1 = 15 frames"
}

test "a pause has no ease to pull" {
  tab = open_with(level_shot(5, [(1, 50.0), (5, 50.0)]))
  expect tab.is_visible("0.0 mm in 4 frames") and not tab.is_visible("Ease at the start")
  expect not tab.is_visible("Arc leaving key A")
}

test "a drag ends even if its handle has gone" {
  tab = open_with(level_shot(9, [(1, 50.0), (5, 60.0), (9, 60.0)]))
  start_drag(tab, middle_of(tab, "Ease at the start"), Vector { y: 60.0 })
  tab.press_in("Key B on frame 5", "enter")
  expect not tab.is_visible("Ease at the start")
  tab.pointer_up()
  expect saved_shot(tab).keys[0].ease.leaving.distance == 0
}

test "an added key keeps a sudden ease through a reload, and its handles can still be pulled" {
  var shot = level_shot(9, [(1, 100.0), (9, 300.0)])
  shot.reshape_key(0, Key { ..shot.keys[0], ease: shaped(100, 0, 0, 100) })
  shot.jump_limit = 0.1
  tab = open_with(shot)
  for _ in 0..6 { tab.click("Next mark") }

  tab.click("Add a key on this frame")
  tab.reload()
  expect rungs(tab) == "0 1 3 9 52 94 100"
  shown = saved_shot(tab).keys[0].ease.as_shown()
  tab.press_in("Ease at the start", "up")
  expect saved_shot(tab).keys[0].ease
    == Ease { ..shown, leaving: Handle { ..shown.leaving, distance: 1 } }
}
