import test_tabs { BrowserTab, css }
import ../helpers { middle_of, open_game, play_out }

with test_tabs

fn spots_by_id(tab: BrowserTab) -> List<Int> {
  List.filled_by(8, id => tab.count(css(".puck[data-id='{id}'] .spot")))
}

test "each button in the picker has as many spots as the puck that it picks" {
  tab = open_game()
  expect spots_by_id(tab) == [1, 2, 3, 4, 0, 0, 0, 0]

  // Red's third puck goes into the hole.
  play_out(tab, [(3, 342, 20)])
  expect spots_by_id(tab) == [0, 0, 0, 0, 1, 2, 3, 4]
  play_out(tab, [(1, 0, 5)])
  expect spots_by_id(tab) == [1, 2, 0, 3, 0, 0, 0, 0]
  for i, id in [0, 1, 3] {
    expect tab.count(css("[aria-label='Puck {i + 1}'] .spot")) == i + 1
    tab.click("Puck {i + 1}")
    expect tab.attribute(css("g:has(> .pulse)"), "transform")
      == tab.attribute(css(".puck[data-id='{id}']"), "transform")
  }
}

test "a puck's spots keep to its own ring, so they hide no number" {
  tab = open_game()
  for id in 0..4 {
    body = tab.bounding_box(css(".puck[data-id='{id}'] .body"))
    spots = tab.bounding_boxes(css(".puck[data-id='{id}'] .spot"))
    expect spots.size == id + 1
    for spot in spots {
      (distance, radius) = ((middle_of(spot) - middle_of(body)).length(), spots[0].width / 2.0)
      expect distance + radius <= body.width / 2.0 and distance - radius >= body.width / 4.0
    }
  }
}
