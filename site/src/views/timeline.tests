import test_tabs { BrowserTab, css, wait }
import ../page_helpers { drag_by, figures, middle_of, move_to, open_with, saved_shot }
import ../rules/helpers { key_frames, level_shot, simple_shot }

with test_tabs

fn frame_width(tab: BrowserTab) -> F64 {
  (middle_of(tab, "Key C on frame 13").x - middle_of(tab, "Key A on frame 1").x) / 12.0
}

test "each bar is as wide as its hold, and as tall as its jump against the limit" {
  tab = open_with(simple_shot())
  expect tab.texts(css(".mark text")).join(" ") == "2 2 2 2 1 1 1 1 3"
  bars = tab.bounding_boxes(css(".jump"))[..8]
  width = frame_width(tab)
  expect bars.map(bar => (bar.width / width).to_fixed(0)).join(" ") == "2 2 2 2 1 1 1 1"
  six_mm = bars[0].y + bars[0].height - tab.bounding_box(css(".limit")).y
  expect bars.map(bar => (bar.height / six_mm * 6.0).to_fixed(0)).join(" ") == "4 4 4 4 10 10 10 10"
}

test "a key slides to another frame, and the holds are planned again" {
  tab = open_with(simple_shot())
  drag_by(tab, "Key B on frame 9", Vector { x: -4.2 * frame_width(tab) })
  expect key_frames(saved_shot(tab)) == [1, 5, 13]
  expect figures(tab)[1] == "1 × 3 + 12 × 1 = 15 frames"
}

test "a key can't be dragged past its neighbour, or the first one off frame 1" {
  tab = open_with(simple_shot())
  width = frame_width(tab)
  drag_by(tab, "Key A on frame 1", Vector { x: 3.0 * width })
  expect tab.is_disabled("Undo")
  drag_by(tab, "Key B on frame 9", Vector { x: 6.0 * width })
  tab.press_in("Key C on frame 13", "shift+right")
  expect key_frames(saved_shot(tab)) == [1, 12, 15]
}

test "a press on the bars shows that frame, and selects its stretch" {
  tab = open_with(simple_shot())
  point = middle_of(tab, "Key B on frame 9") + Vector { x: 2.0 * frame_width(tab), y: -50.0 }
  move_to(tab, point)
  tab.pointer_down()
  tab.pointer_up()
  move_to(tab, point - Vector { x: 300.0 })
  expect tab.is_visible("Frame 11 of 15, mark 7") and tab.is_visible("Arc leaving key B")
}

test "the longest shot scrolls inside the timeline" {
  tab = open_with(level_shot(600, [(1, 0.0), (600, 800.0)]))
  expect figures(tab)[1] == "299 × 2 + 2 × 1 = 600 frames"
  expect tab.overflows_horizontally(css(".timeline"))
    and not tab.overflows_horizontally(css("html"))
}

test "the timeline turns over to keep up with the playing" {
  var shot = level_shot(200, [(1, 0.0), (200, 400.0)])
  shot.rate = 60
  tab = open_with(shot)
  tab.set_frame_rate(4)
  tab.click("Play")
  wait(3s)
  tab.click("Stop")
  box = tab.bounding_box(css(".timeline"))
  expect box.x < middle_of(tab, css(".playhead")).x < box.x + box.width
  expect middle_of(tab, "Key A on frame 1").x < box.x
}
