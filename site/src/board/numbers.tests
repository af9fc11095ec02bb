import test_tabs { BoundingBox, BrowserTab, css }
import ../helpers { open_game, play_out }
import ../rules/grid { cell_at }
import ../rules/vector { Vector }

with test_tabs

fn middle_of(box: BoundingBox) -> Vector {
  Vector { x: box.x + box.width / 2.0, y: box.y + box.height / 2.0 }
}

// The numbers that no puck, ring or guide is drawn over, apart from those on the pucks' caps.
const on_top = "#board > text:not(:has(~ .puck))"

test "the ring around the picked puck doesn't hide the next tile's 3" {
  set_time_limit(120s)
  tab = open_game(has_tremors: false)
  tab.set_frame_rate(4)
  play_out(tab, [
    (4, 146, 91), (2, 335, 48), (2, 238, 41), (3, 181, 12), (2, 0, 15), (1, 299, 30), (1, 355, 17),
  ])

  expect tab.texts(css(".up strong")) == ["Gold"]
  expect tab.attribute("Puck 1", "aria-pressed") == "true"
  expect tab.texts(css(".puck[data-id='4']")) == ["4"]
  for (width, height) in [(1280, 800), (390, 800)] {
    tab.resize(width, height)
    beneath = tab.bounding_box(css(".tile[data-cell='{cell_at(3, 1)}'] text"))
    expect tab.bounding_box(css(".halo:not(.pulse)")).overlaps(beneath)
    rewritten = css("{on_top}[transform='translate(210.0 90.0)']")
    expect tab.texts(rewritten) == ["3"]
    expect (middle_of(tab.bounding_box(rewritten)) - middle_of(beneath)).length() < 1.0
  }
}
