import test_tabs { css, open_tab }
import ./helpers { place_of, row }

with test_tabs

test "the page opens on a floor with one hole, and four pucks each" {
  tab = open_tab("/")
  expect tab.count(css(".tile")) == 120
  expect row(tab, 5) == "53222.22235"
  expect tab.texts(css(".puck[data-team=red]")) == ["4", "4", "4", "4"]
  expect tab.count(css(".puck[data-team=gold]")) == 4
  expect place_of(tab, 0) == (2, 8) and place_of(tab, 4) == (8, 2)
}
