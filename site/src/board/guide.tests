import test_tabs { BoundingBox, BrowserTab, css }
import ../helpers { open_game }

with test_tabs

fn middle_of(box: BoundingBox) -> BoundingBox {
  BoundingBox { x: box.x + box.width / 2.0, y: box.y + box.height / 2.0, width: 1.0, height: 1.0 }
}

// How many tiles have the guide's ghost or arrow over their number, and show it nowhere else.
fn hidden_numbers(tab: BrowserTab) -> Int {
  marks = tab.bounding_boxes(css(".ghost, .arrow"))
  on_top = tab.bounding_boxes(css("#board text:not(.tile text, .coach text)"))
  tab.bounding_boxes(css(".tile text")).map(middle_of).count(number => {
    marks.any(mark => mark.overlaps(number)) and not on_top.any(text => text.overlaps(number))
  })
}

test "the guide that Rafts opens with hides no number" {
  tab = open_game(floor: "Rafts")
  expect tab.count(css(".arrow")) == 1
  expect hidden_numbers(tab) == 0
}
