import test_tabs { css, open_tab }
import ./helpers { place_of, row }

with test_tabs

test "the page opens on a floor with one hole, and four pucks each" {
  tab = open_tab("/")
  expect tab.count(css(".tile")) == 120
  expect row(tab, 5) == "32222.22223"
  expect tab.texts(css(".puck[data-team=red]")) == ["3", "2", "2", "3"]
  expect tab.count(css(".puck[data-team=gold]")) == 4
  expect place_of(tab, 0) == (2, 8) and place_of(tab, 4) == (8, 2)
}
