import test_tabs { BoundingBox, css, role, wait }
import ./helpers { count_shown, open_game, open_trick, row, strike }

with test_tabs

test "cutting the neck drops the whole island at once, with the pucks on it" {
  tab = open_trick("The Neck")
  expect tab.texts(role(:status)) == ["The Neck: One tile holds up that whole island."]
  strike(tab, 1, 90, 30)
  wait(1s)
  expect row(tab, 7) == "54444145555" and row(tab, 3) == "5.6666666.5"
  wait(1s)
  expect row(tab, 7) == "54444.45555" and row(tab, 3) == "5.........5"
  expect tab.count(css(".island .tile")) == 19
  expect tab.texts(css(".island .puck")) == ["6", "6", "6"] and tab.count(css(".puck")) == 4
  wait(2s)
  expect tab.texts(css("ol li > *"))
    == ["1. Red", "1 tile crumbled, cutting off 19 more.", "Gold lost 3 pucks."]
  expect tab.is_visible("Solved!") and tab.is_focused("Next trick")
  tab.click("Next trick")
  expect tab.has_text(role(:status), "Getaway")
}

test "a trick allows one shot, and can be tried again" {
  tab = open_trick("The Neck")
  strike(tab, 1, 90, 10)
  wait(10s)
  expect tab.is_visible("Gold still has 3 pucks standing.") and tab.is_disabled("Shoot")
  tab.click("Try again")
  expect row(tab, 7) == "55555255555"
  strike(tab, 1, 45, 30)
  wait(4s)
  expect tab.is_visible("Your own puck went down.") and not tab.is_visible("Next trick")
}

test "losing the last pucks of both sides in one shot is a draw" {
  tab = open_trick("Getaway")
  strike(tab, 1, 210, 90)
  wait(6s)
  expect tab.is_visible("You went down with Gold, and that's only a draw.")
  expect tab.count(css(".puck")) == 0
}

test "the last trick leads on to a game, with the choices that were last made" {
  _ = open_game(rival: "Sharp", floor: "Lace", has_tremors: false)
  tab = open_trick("Borrowed Puck")
  expect tab.texts(css(".player small")) == ["You", "Target"]
  strike(tab, 1, 38, 60)
  wait(6s)
  expect tab.texts(css("ol li > *"))
    == ["1. Red", "1 tile crumbled, cutting off 24 more.", "Gold lost 3 pucks."]
  tab.click("Play a game")
  expect tab.count(css(".puck")) == 8 and tab.texts(css(".player small")) == ["You", "Sharp"]
  expect count_shown(tab) == "" and row(tab, 5) == "31552.25513"
  expect tab.texts(role(:status)) == ["Red to shoot. Pull a puck back, and let go."]
}

test "a duel is drawn when the floor takes everyone at once" {
  tab = open_game(floor: "Rafts")
  for (puck, heading, power) in [(1, 20, 90), (1, 35, 60), (2, 115, 100)] {
    strike(tab, puck, heading, power)
    wait(10s)
  }

  expect tab.texts(css(".ending h2")) == ["It's a draw"] and tab.count(css(".puck")) == 0
  expect tab.texts(role(:status)) == ["Nobody has a puck left."]
  expect tab.count(css(".tile")) == 44
  expect tab.is_visible("After 3 shots, the hole has grown from 1 tile to 77.")
}

test "the whole floor can be seen once a duel is won" {
  set_time_limit(120s)
  tab = open_game(floor: "Rafts")
  tab.set_frame_rate(4)
  for (puck, heading, power) in [(2, 13, 98), (1, 153, 98), (1, 195, 93)] {
    strike(tab, puck, heading, power)
    wait(15s)
  }

  expect tab.is_visible("Red wins") and tab.is_visible(role(:img, "Red has 4 pucks"))
  expect tab.is_visible("After 3 shots, the hole has grown from 1 tile to 56.")
  (card, tiles) = (tab.bounding_box(css(".ending")), tab.bounding_boxes(css(".tile .face")))
  expect tiles.size == 65 and tiles.count(tile => tile.overlaps(card)) == 0
  tab.click("Play again")
  expect tab.count(css(".tile")) == 120
}

fn is_in_window(box: BoundingBox, width: Int, height: Int) -> Bool {
  0.0 <= box.x <= F64(width) - box.width and 0.0 <= box.y <= F64(height) - box.height
}

test "in any window, an ending leaves the whole floor in sight, and its buttons in reach" {
  set_time_limit(120s)
  (width, height) = each((1280, 800), (375, 667), (667, 375), (320, 568), (375, 553), (768, 1024))
  (power, button) = each((10, "Try again"), (30, "Next trick"))
  tab = open_trick("The Neck")
  tab.set_frame_rate(4)
  strike(tab, 1, 90, power)

  // As after a pull, the page hasn't been scrolled to the controls.
  tab.resize(width, height)
  wait(15s)
  (board, card) = (tab.bounding_box(css("#board")), tab.bounding_box(css(".ending")))
  expect not card.overlaps(board) and is_in_window(board, width, height)
  expect tab.is_focused(button) and is_in_window(tab.bounding_box(button), width, height)
  expect not tab.overflows_horizontally(css("html"))

  // The second click lands on whatever has taken the button's place, and mustn't shoot.
  tab.double_click(button)
  wait(15s)
  expect tab.count(css(".ending")) == 0 and tab.is_enabled("Shoot")
}
