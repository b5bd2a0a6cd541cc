import test_tabs { css }
import ../rules/helpers { with_pauses }
import ../steps { are_apart, figures, open_with }

with test_tabs

test "with seven pauses, the sum of the holds is clear of Play" {
  tab = open_with(with_pauses(7, 120))
  for (width, height) in [(1024, 768), (375, 740)] {
    tab.resize(width, height)
    expect figures(tab)[1].ends_with("120 frames") and not tab.overflows_horizontally(css("html"))
    expect are_apart(tab, ".summary div", ".transport > *")
  }
}
