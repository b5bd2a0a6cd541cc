import json
import test_tabs { css }
import ../rules/helpers { with_pauses }
import ../page_helpers { are_apart, figures, open_with }

with test_tabs

test "with seven pauses, the sum of the holds is clear of Play" {
  tab = open_with(with_pauses(7, 120))
  for (width, height) in [(1024, 768), (375, 740)] {
    tab.resize(width, height)
    expect figures(tab)[1].ends_with("120 frames") and not tab.overflows_horizontally(css("html"))
    expect are_apart(tab, ".summary div", ".transport > *")
  }
}

test "a sum of any length covers nothing in any window, and is whole or just its total" {
  set_time_limit(5m)
  tab = open_with(with_pauses(1, 600))
  for width in [375, 961, 1024, 1366, 1920] {
    tab.resize(width, 768)
    for pauses in [1, 2, 3, 5, 9, 16, 25] {
      shot = with_pauses(pauses, 600, move_frames: 1)
      tab.store(:unsent, "shot", json.encode(shot))
      expect figures(tab)[1] == "600 frames" or figures(tab)[1] == sum_of_holds(Plan(shot))
      expect are_apart(tab, ".summary div", ".transport > *, .stage, .timeline, .inspector")
      expect not tab.overflows_horizontally(css("html, .summary div"))
    }
  }
}

test "the sum is cut short only while there's no room for it" {
  tab = open_with(with_pauses(7, 120))
  for (width, is_cut) in [(1024, true), (1920, false), (1024, true), (375, false)] {
    tab.resize(width, 768)
    expect (figures(tab)[1] == "120 frames") == is_cut
  }
}
