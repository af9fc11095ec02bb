import test_tabs { BoundingBox, css }
import ../helpers { open_game }
import ../rules/arena { Arena }
import ./scale { picture_size }

with test_tabs

test "the hint's words and arrow leave the numbers below Red's first puck clear" {
  tab = open_game()
  hint = [tab.bounding_box(css(".coach rect")), tab.bounding_box(css(".coach .way"))]
  for cell in 101..=106 {
    number = tab.bounding_box(css(".tile[data-cell='{cell}'] text"))
    expect not hint.any(part => part.overlaps(number))
  }
}

// A shape's box leaves out its outline, which is at most this many of the picture's units wider.
const outline = 2.0

fn widened(box: BoundingBox, margin: F64) -> BoundingBox {
  BoundingBox {
    x: box.x - margin,
    y: box.y - margin,
    width: box.width + 2.0 * margin,
    height: box.height + 2.0 * margin,
  }
}

test "on every floor and in each window, no part of the hint covers a number or a puck" {
  set_time_limit(120s)
  tab = open_game(floor: each(Arena.all).label)
  for (width, height) in [(1280, 800), (375, 667), (667, 375)] {
    tab.resize(width, height)
    expect tab.is_visible("Pull back, then let go")
    board = tab.bounding_box(css("#board"))
    needed = tab.bounding_boxes(css(".tile text")) + tab.bounding_boxes(css(".puck"))
    expect needed.size == 128
    for part in tab.bounding_boxes(css(".coach *")) {
      drawn = widened(part, outline * board.width / picture_size)
      expect drawn.overlaps(board) and needed.count(box => box.overlaps(drawn)) == 0
    }
  }
}
