import test_tabs { css }
import ./helpers { latest_report, line_up, open_before_tremor, place_of, play, row }

with test_tabs

test "a tremor spares the new rim that its own shot opened" {
  tab = open_before_tremor()
  line_up(tab, 2, 0, 20)
  expect tab.count(css(".doomed")) == 7 and tab.count(css(".warning")) == 0
  play(tab, [(2, 0, 20)])
  expect latest_report(tab) == ["5. Red", "4 tiles crumbled.", "A tremor took 3 tiles."]
  expect row(tab, 4) == "32222.22223" and row(tab, 6) == "3222..22223"
  expect place_of(tab, 1) == (4, 4) and tab.count(css(".puck")) == 8
}

test "a tremor takes a puck that stops on a marked tile, and its crack runs on through the 1s" {
  tab = open_before_tremor()
  line_up(tab, 2, 0, 15)
  expect tab.count(css(".doomed")) == 7 and tab.count(css(".warning")) == 1
  play(tab, [(2, 0, 15)])
  expect latest_report(tab)
    == ["5. Red", "Nothing crumbled.", "A tremor took 7 tiles.", "Red lost 1 puck."]
  expect row(tab, 8) == "4323.223234"
}

test "a hit's guide leaves out the tremor, which only comes if no puck is lost" {
  has_tremors = each(true, false)
  tab = open_before_tremor(has_tremors: has_tremors)
  power = each(100, 40)
  line_up(tab, 2, 0, power)
  expect tab.count(css(".doomed")) == 5
  for cell in [48, 59, 70, 81, 92] { expect tab.count(css(".doomed[data-cell='{cell}']")) == 1 }
  play(tab, [(2, 0, power)])
  if power == 100 {
    expect latest_report(tab) == ["5. Red", "8 tiles crumbled.", "Gold lost 1 puck."]
    expect row(tab, 5) == "3222..22223"
  } else if has_tremors {
    expect latest_report(tab) == ["5. Red", "5 tiles crumbled.", "A tremor took 3 tiles."]
  } else {
    expect latest_report(tab) == ["5. Red", "5 tiles crumbled."]
  }
}
