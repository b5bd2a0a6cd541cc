// Shoots as the page has saved them. She may be in the middle of any of these, so a change that
// fails a test here would spoil her shot. Mend the code, and never the text or the marks.
import test_tabs { BrowserTab, css, wait }
import ./rules/helpers { in_thirds, level_shot, rounded_to, with_key_at }
import ./rules/shot { Shot }
import ./page_helpers { call, carry_on, choose_step, listed, open_carried_shoot, open_with }

with test_tabs

const plain_key = `"arriving":{"x":0.0,"y":0.0},"leaving":{"x":0.0,"y":0.0},"is_corner":false,`
  + `"ease":{"leaving":{"time":33,"distance":33},"arriving":{"time":67,"distance":67}},`
  + `"is_on_ones":false`

// Each stretch has a hold and a single frame, which are as good in either order.
const tied_shot = `{"title":"","part":"hand","rate":24,"jump_limit":6.0,"gauge":0.5,`
  + `"frame_count":7,"keys":[{"frame":1,"place":{"x":100.0,"y":100.0},`
  + plain_key
  + `},{"frame":4,"place":{"x":103.0,"y":100.0},`
  + plain_key
  + `},{"frame":7,"place":{"x":106.0,"y":100.0},`
  + plain_key
  + `}]}`

// The first release saved a shoot without its marks.
const without_marks = `{"shot":` + tied_shot + `,"marks_done":1}`

const with_other_marks = `{"shot":`
  + tied_shot
  + `,"marks_done":1,"marks":[`
  + `{"frame":1,"hold":1,"spot":{"place":{"x":100.0,"y":100.0},"along":0.0,"is_key":true}},`
  + `{"frame":2,"hold":2,"spot":{"place":{"x":101.0,"y":100.0},"along":1.0,"is_key":false}},`
  + `{"frame":4,"hold":1,"spot":{"place":{"x":103.0,"y":100.0},"along":3.0,"is_key":true}},`
  + `{"frame":5,"hold":2,"spot":{"place":{"x":104.0,"y":100.0},"along":4.0,"is_key":false}},`
  + `{"frame":7,"hold":1,"spot":{"place":{"x":106.0,"y":100.0},"along":6.0,"is_key":true}}]}`

// She took two marks in tenths, moved B to 124, carried on, and then carried on again at 1 mm.
const carried_twice = `{"shot":{"title":"","part":"hand","rate":24,"jump_limit":6.0,"gauge":0.5,`
  + `"mark_step":1.0,"frame_count":13,"keys":[{"frame":1,"place":{"x":100.0,"y":100.0},`
  + plain_key
  + `},{"frame":13,"place":{"x":124.0,"y":100.0},`
  + plain_key
  + `}]},"marks_done":2,"marks":[`
  + `{"frame":1,"hold":2,"spot":{"place":{"x":100.0,"y":100.0},"along":0.0,"is_key":true}},`
  + `{"frame":3,"hold":2,"spot":{"place":{"x":103.3,"y":100.0},"along":3.3,"is_key":false}},`
  + `{"frame":5,"hold":2,"spot":{"place":{"x":107.0,"y":100.0},"along":7.4,"is_key":false}},`
  + `{"frame":7,"hold":2,"spot":{"place":{"x":112.0,"y":100.0},"along":11.6,"is_key":false}},`
  + `{"frame":9,"hold":2,"spot":{"place":{"x":116.0,"y":100.0},"along":15.7,"is_key":false}},`
  + `{"frame":11,"hold":2,"spot":{"place":{"x":120.0,"y":100.0},"along":19.9,"is_key":false}},`
  + `{"frame":13,"hold":1,"spot":{"place":{"x":124.0,"y":100.0},"along":24.0,"is_key":true}}],`
  + `"carried_from":5,"moves":[`
  + `{"curve":[{"x":100.0,"y":100.0},{"x":101.3,"y":100.0}]},`
  + `{"curve":[{"x":104.5,"y":100.0},{"x":105.5,"y":100.0}]},`
  + `{"curve":[{"x":108.4,"y":100.0},{"x":110.6,"y":100.0}]},`
  + `{"curve":[{"x":113.4,"y":100.0},{"x":114.7,"y":100.0}]},`
  + `{"curve":[{"x":117.5,"y":100.0},{"x":118.7,"y":100.0}]},`
  + `{"curve":[{"x":122.4,"y":100.0},{"x":124.0,"y":100.0}]}],"taken_rigs":[`
  + `{"mark_step":0.1,"jump_limit":6.0,"gauge":0.5},`
  + `{"mark_step":0.1,"jump_limit":6.0,"gauge":0.5}]}`

fn open_shoot(
  saved: Str,
  open: Shot = level_shot(7, [(1, 100.0), (4, 103.0), (7, 106.0)]),
) -> BrowserTab {
  tab = open_with(open)
  tab.store(:unsent, "shoot", saved, is_heard: false)
  tab.reload()
  tab.click("Shoot")
  tab
}

test "a shoot that was saved without its marks opens at the same mark" {
  tab = open_shoot(without_marks)
  expect call(tab) == "Mark 2 of 5 | 102.0 | 2.0 right | 100.0 | no change | Take 1 frame (3)"
  expect tab.count(css(".call .alert")) == 0

  // Its marks are saved without her taking another.
  wait(2s)
  expect (tab.stored(:unsent, "shoot") else "").contains(
    `{"frame":3,"hold":1,"spot":{"place":{"x":102.0`
  )
  tab.reload()
  tab.click("Shoot")
  expect call(tab) == "Mark 2 of 5 | 102.0 | 2.0 right | 100.0 | no change | Take 1 frame (3)"
}

test "a shoot opens at the marks that it was saved with, though the page would plan others" {
  tab = open_shoot(with_other_marks)
  expect call(tab) == "Mark 2 of 5 | 101.0 | 1.0 right | 100.0 | no change | Take 2 frames (2–3)"
  expect tab.has_text(css(".call .alert"), "These are still the marks that you began with.")
  tab.click("Taken")
  tab.reload()
  tab.click("Shoot")
  tab.click("Back")
  expect call(tab) == "Mark 2 of 5 | 101.0 | 1.0 right | 100.0 | no change | Take 2 frames (2–3)"
}

test "a shoot that's carried on twice is saved as it always was" {
  set_time_limit(120s)
  tab = open_carried_shoot()
  choose_step(tab, "1 mm")
  carry_on(tab)
  expect tab.stored(:unsent, "shoot") == carried_twice
}

test "a saved shoot offers to carry on when she goes back to a mark that was made for another step" {
  set_time_limit(120s)
  tab = open_shoot(carried_twice, open: rounded_to(with_key_at(in_thirds(), 1, 124.0), 1.0))
  expect not tab.is_visible("Carry on with the new plan")
  tab.click("Back")
  tab.reload()
  carry_on(tab)
  expect call(tab).starts_with("Mark 2 of 7 | 104.0")
  expect listed(tab, "Across") == "100.0 104.0 108.0 112.0 116.0 120.0 124.0"
  expect not tab.is_visible("The shoot") and not tab.is_visible("The open plan")
  expect tab.texts(css(".carrying")) == List.filled(2, "Carried on from frame 3")
}
