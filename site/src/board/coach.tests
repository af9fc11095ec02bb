import test_tabs { css }
import ../helpers { open_game }

with test_tabs

test "the hint's words and arrow leave the numbers below Red's first puck clear" {
  tab = open_game()
  hint = [tab.bounding_box(css(".coach rect")), tab.bounding_box(css(".coach .way"))]
  for cell in 101..=106 {
    number = tab.bounding_box(css(".tile[data-cell='{cell}'] text"))
    expect not hint.any(part => part.overlaps(number))
  }
}
