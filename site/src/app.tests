import test_tabs { becomes_true, css, open_tab, role, wait }
import ./helpers {
  aim_shown, count_shown, latest_report, line_up, open_game, open_page, row, strike, tile_of,
}

with test_tabs

test "the page opens on a floor with one hole, and four pucks each" {
  tab = open_tab("/")
  expect tab.count(css(".tile")) == 120
  expect row(tab, 5) == "32222.22223"
  expect tab.texts(css(".puck[data-team=red]")) == ["3", "2", "2", "3"]
  expect tab.count(css(".puck[data-team=gold]")) == 4
  corners = ["300.0 300.0", "360.0 300.0", "360.0 360.0", "300.0 360.0"]
  edges = [0, 3, 1, 2].map(i => "M{corners[i]}L{corners[(i + 1) % 4]}")
  expect tab.attribute(css(".rim.glow"), "d") == edges.join("")
  expect tile_of(tab, 0) == (2, 8) and tile_of(tab, 4) == (8, 2)
}

test "a first turn goes as the README says" {
  tab = open_tab("/")
  tab.set_frame_rate(10)
  expect tab.texts(role(:status)) == ["Red to shoot. Pull a puck back, and let go."]
  tab.press("n")
  expect aim_shown(tab) == ["Puck 2", "0°", "20%"] and tab.count(css(".doomed")) == 4
  tab.press("space")
  expect becomes_true(5s, () => tab.is_visible("The computer is taking aim…"))
  expect latest_report(tab) == ["1. Red", "4 tiles crumbled."]
  expect count_shown(tab) == "Tremor in 4 shots"
}

test "a shot takes one from each tile that it crosses" {
  tab = open_game()
  expect row(tab, 8) == "43332223334"
  strike(tab, 1, 270, 10)
  wait(2s)
  expect row(tab, 8) == "42232223334" and tile_of(tab, 0) == (0, 8)
  expect tab.texts(css(".puck[data-id='0']")) == ["4"]
}

test "the rim stands while the puck slides, and then the crack runs back along its track" {
  tab = open_game()
  strike(tab, 2, 0, 20)
  wait(1s)
  expect row(tab, 5) == "32221.22223" and row(tab, 8) == "43331223334"
  expect tab.is_disabled("Shoot")
  wait(2s)
  expect row(tab, 5) == "3222..22223" and row(tab, 8) == "4333.223334"
  expect tile_of(tab, 1) == (4, 4) and tab.is_enabled("Shoot")
}

test "a puck's cap shows the wear that its own slide has done" {
  tab = open_game()
  strike(tab, 1, 270, 18)
  expect becomes_true(2s, () => tile_of(tab, 0) == (0, 8))
  expect becomes_true(2s, () => tile_of(tab, 0) == (1, 8))
  expect tab.texts(css(".puck[data-id='0']")) == ["2"] and tab.is_disabled("Shoot")
}

test "a puck that slides into the hole is lost" {
  tab = open_game()
  strike(tab, 1, 45, 60)
  wait(600ms)
  expect tab.count(css(".sinking")) == 1
  wait(2s)
  expect tab.count(css(".puck[data-team=red]")) == 3
}

test "the guide marks the tiles that a shot would cross, and those that would fall" {
  tab = open_game()
  line_up(tab, 2, 0, 10)
  expect tab.count(css(".crossed")) == 2 and tab.count(css(".doomed")) == 0
  expect tab.attribute(css(".track"), "points") == "270.0 510.0 270.0 389.3"

  line_up(tab, 1, 270, 10)
  expect tab.texts(css(".guide text")) == ["3", "3"]

  line_up(tab, 2, 0, 20)
  expect tab.count(css(".doomed")) == 4
  for cell in [59, 70, 81, 92] { expect tab.count(css(".doomed[data-cell='{cell}']")) == 1 }
  expect tab.count(css(".warning")) == 0 and tab.count(css(".arrow")) == 0

  tab.type("Power", "50")
  expect tab.attribute(css(".arrow"), "transform") == "translate(270.0 150.0) rotate(0)"
  line_up(tab, 1, 45, 50)
  expect tab.count(css(".warning")) == 1
}

test "the score, the status and the list of shots follow the game" {
  tab = open_game()
  expect tab.texts(role(:status)) == ["Red to shoot. Pull a puck back, and let go."]
  strike(tab, 2, 0, 20)
  expect tab.texts(role(:status)) == ["Red shoots…"]
  wait(4s)
  expect tab.texts(css(".up strong")) == ["Gold"]
  strike(tab, 3, 180, 30)
  wait(4s)
  expect tab.texts(css("ol li > *"))
    == ["2. Gold", "1 tile crumbled.", "Red lost 1 puck.", "1. Red", "4 tiles crumbled."]
  expect tab.is_visible(role(:img, "Red has 3 pucks"))
    and tab.is_visible(role(:img, "Gold has 4 pucks"))
  expect tab.count(css("[data-team=red] > .pips .lost")) == 1 and tab.count(css(".pips i")) == 8
}

test "the last player with a puck wins, and the other starts the rematch" {
  tab = open_game()
  tab.set_frame_rate(10)
  for (red, gold) in [(45, 225), (18, 198), (342, 162)] {
    strike(tab, 1, red, 50)
    wait(4s)
    strike(tab, 1, gold, 50)
    wait(4s)
  }

  expect not tab.is_visible("Gold wins")
  strike(tab, 1, 315, 50)
  wait(4s)
  expect tab.is_visible("Gold wins") and tab.is_disabled("Shoot")
  expect tab.texts(css(".ending p"))
    == ["After 7 shots, the hole has grown from 1 tile to {121 - tab.count(css(".tile"))}."]

  tab.click("Play again")
  expect tab.count(css(".tile")) == 120 and tab.count(css(".puck")) == 8
  expect tab.texts(css(".up strong")) == ["Gold"] and tab.count(css("ol li")) == 0
}

test "a newcomer is shown how to pull, until they aim" {
  tab = open_tab("/")
  expect tab.is_visible("Pull back, then let go")
  tab.press("right")
  expect not tab.is_visible("Pull back, then let go")
}

test "the page and its dialogs fit a phone" {
  tab = open_tab("/")
  tab.resize(360, 700)
  expect not tab.overflows_horizontally(css("html"))
  board = tab.bounding_box(css("#board"))
  expect board.width > 330.0 and board.y + board.height < 700.0
  for button in ["New game", "Trick shots", "How to play"] {
    tab.click(button)
    expect not tab.overflows_horizontally(css("dialog"))
    tab.press("escape")
  }
}

test "a phone on its side shows the whole floor" {
  tab = open_tab("/")
  tab.resize(667, 375)
  board = tab.bounding_box(css("#board"))
  expect board.y + board.height <= 375.0 and board.width > 300.0
}

// A finger on the floor pulls a puck, so the page can only be scrolled from somewhere else.
test "in a window of any shape, the floor fits, and leaves a finger's room to scroll by" {
  set_time_limit(120s)
  tab = open_tab("/")
  for width in [320, 480, 568, 667, 740, 768, 844, 1280] {
    for height in [320, 375, 568, 700, 1024] {
      tab.resize(width, height)
      board = tab.bounding_box(css("#board"))
      room = (F64(width) - board.width, F64(height) - board.height)
      expect min(room.0, room.1) >= 0.0 and max(room.0, room.1) >= 48.0
      expect board.width >= 0.5 * F64(min(width, height))
      expect not tab.overflows_horizontally(css("html"))
    }
  }
}

test "random clicks, keys and reloads break nothing" {
  set_time_limit(120s)
  open_page().run_random_steps(60)
}
