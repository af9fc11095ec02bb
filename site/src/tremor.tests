import test_tabs { becomes_true, css, role, wait }
import ./helpers {
  count_shown, latest_report, line_up, open_before_tremor, open_game, play_out, row, start_game,
  strike, tile_of,
}

with test_tabs

test "a tremor spares the new rim that its own shot opened" {
  tab = open_before_tremor()
  line_up(tab, 2, 0, 20)
  expect tab.count(css(".doomed")) == 7 and tab.count(css(".warning")) == 0
  play_out(tab, [(2, 0, 20)])
  expect latest_report(tab) == ["5. Red", "4 tiles crumbled.", "A tremor took 3 tiles."]
  expect row(tab, 4) == "32222.22223" and row(tab, 6) == "3222..22223"
  expect tile_of(tab, 1) == (4, 4) and tab.count(css(".puck")) == 8
}

test "a tremor takes a puck that stops on a marked tile, and its crack runs on through the 1s" {
  tab = open_before_tremor()
  line_up(tab, 2, 0, 15)
  expect tab.count(css(".doomed")) == 7 and tab.count(css(".warning")) == 1
  play_out(tab, [(2, 0, 15)])
  expect latest_report(tab)
    == ["5. Red", "Nothing crumbled.", "A tremor took 7 tiles.", "Red lost 1 puck."]
  expect row(tab, 8) == "4323.223234"
}

test "a hit's guide leaves out the tremor, which only comes if no puck is lost" {
  has_tremors = each(true, false)
  tab = open_before_tremor(has_tremors: has_tremors)
  power = each(100, 40)
  line_up(tab, 2, 0, power)
  expect tab.count(css(".doomed")) == 5
  for cell in [48, 59, 70, 81, 92] { expect tab.count(css(".doomed[data-cell='{cell}']")) == 1 }
  play_out(tab, [(2, 0, power)])
  if power == 100 {
    expect latest_report(tab) == ["5. Red", "8 tiles crumbled.", "Gold lost 1 puck."]
    expect row(tab, 5) == "3222..22223"
  } else if has_tremors {
    expect latest_report(tab) == ["5. Red", "5 tiles crumbled.", "A tremor took 3 tiles."]
  } else {
    expect latest_report(tab) == ["5. Red", "5 tiles crumbled."]
  }
}

test "a tremor shakes the floor once the shot's collapse is over, and then its tiles fall" {
  tab = open_before_tremor()
  strike(tab, 2, 0, 20)
  expect becomes_true(5s, () => tab.count(css(".tiles .tile")) == 116)
  expect tab.count(css(".shaking")) == 0
  expect becomes_true(2s, () => tab.count(css("#board.shaking")) == 1)
  expect tab.count(css(".tiles .tile")) == 116
    and tab.texts(role(:status)) == ["A tremor shakes the floor…"]
  expect becomes_true(2s, () => tab.count(css(".tiles .tile")) == 113)
  expect tab.is_disabled("Shoot") and tab.count(css("ol li")) == 4
  wait(2s)
  expect tab.count(css(".shaking")) == 0 and tab.texts(css(".up strong")) == ["Gold"]
}

test "a tremor can drop an island with the pucks on it, and win the game" {
  tab = open_game(floor: "Rafts")
  tab.set_frame_rate(10)
  play_out(tab, [(1, 0, 5), (1, 270, 20), (1, 90, 5), (1, 180, 5)])
  expect tab.count(css(".marked")) == 9
  strike(tab, 3, 0, 10)
  expect becomes_true(10s, () => tab.count(css(".island .tile")) == 14)
  expect tab.count(css(".island .puck[data-team=gold], .sinking")) == 4
  expect tab.count(css(".tiles .tile")) == 121 - 46 and tab.count(css("ol li")) == 4
  wait(3s)
  expect latest_report(tab)
    == ["5. Red", "Nothing crumbled.", "A tremor took 43 tiles.", "Gold lost 4 pucks."]
  expect tab.is_visible("Red wins") and tab.is_visible(role(:img, "Red has 4 pucks"))
  expect tab.is_visible("After 5 shots, the hole has grown from 1 tile to 46.")
  tab.click("Play again")
  expect count_shown(tab) == "Tremor in 5 shots"
}

test "a shot's island has gone before its tremor drops another" {
  tab = open_game()
  tab.set_frame_rate(10)
  play_out(tab, [(2, 150, 15), (4, 195, 45), (2, 120, 10), (3, 210, 5)])
  strike(tab, 3, 285, 60)
  expect becomes_true(10s, () => tab.count(css(".island .tile")) == 1)
  expect tab.count(css(".shaking")) == 0
  expect becomes_true(3s, () => tab.count(css(".shaking")) == 1)
  expect tab.count(css(".island")) == 0
  expect becomes_true(3s, () => tab.count(css(".island .tile[data-cell='70']")) == 1)
  expect tab.count(css(".island .tile")) == 1 and tab.count(css(".tiles .tile")) == 98
  wait(3s)
  expect latest_report(tab) == [
    "5. Red",
    "16 tiles crumbled, cutting off 1 more.",
    "A tremor took 5 tiles.",
    "Red lost 1 puck.",
  ]
}

test "a new game stops a tremor" {
  tab = open_before_tremor()
  strike(tab, 2, 180, 5)
  expect becomes_true(5s, () => tab.count(css(".shaking")) == 1)
  start_game(tab)
  expect tab.count(css(".shaking")) == 0
  wait(5s)
  expect tab.count(css(".tile")) == 120 and tab.count(css("ol li")) == 0
}
