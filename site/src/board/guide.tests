import random
import test_tabs { BoundingBox, BrowserTab, css }
import ../helpers { line_up, open_game }
import ../rules/arena { Arena }

with test_tabs

fn middle_of(box: BoundingBox) -> BoundingBox {
  BoundingBox { x: box.x + box.width / 2.0, y: box.y + box.height / 2.0, width: 1.0, height: 1.0 }
}

// How many tiles have the guide's ghost or arrow over their number, and show it nowhere else.
fn hidden_numbers(tab: BrowserTab) -> Int {
  marks = tab.bounding_boxes(css(".ghost, .arrow"))
  on_top = tab.bounding_boxes(css("#board text:not(.tile text, .coach text)"))
  tab.bounding_boxes(css(".tile text")).map(middle_of).count(number => {
    marks.any(mark => mark.overlaps(number)) and not on_top.any(text => text.overlaps(number))
  })
}

test "the guide that Rafts opens with hides no number" {
  tab = open_game(floor: "Rafts")
  expect tab.count(css(".arrow")) == 1
  expect hidden_numbers(tab) == 0
}

test "however a first shot is aimed, its guide hides no number" {
  set_time_limit(120s)
  arena = each(Arena.all)
  var rng = random.new(Int(arena)), knocks = 0
  tab = open_game(floor: arena.label)
  pucks = arena.opening(:red).pucks
  for _ in 0..12 {
    // A shot that goes roughly toward another puck is likely to have an arrow.
    (own, other) = (pucks[rng.below(4)], pucks[rng.below(8)])
    heading = (other.position - own.position).degrees() + rng.between(-10, 10)
    line_up(tab, own.id + 1, heading.floor_mod(360), rng.between(5, 60))
    knocks += tab.count(css(".arrow"))
    expect hidden_numbers(tab) == 0
  }

  expect 0 < knocks < 12
}
