// Plain pulls and clicks. rests.tests, pinches.tests and scrolls.tests have the awkward ones.
import random
import test_tabs { BrowserTab, becomes_true, css, open_blank_tab, wait }
import ../helpers {
  Hand, aim_shown, board, expect_red_still_to_shoot, open_game, open_game_for, row, tile_of,
}
import ../rules/arena { Arena }

with test_tabs

// Takes hold of Red's second puck, and pulls it straight down for a shot of power 20.
fn pull_back(tab: BrowserTab) {
  Hand.mouse.press(tab, 4.6, 8.4)
  Hand.mouse.move_to(tab, 4.5, 9.395)
}

fn expect_no_shot(tab: BrowserTab) {
  wait(3s)
  expect row(tab, 8) == "43332223334" and tab.count(css(".sling")) == 0
  expect tab.is_enabled("Shoot")
}

test "pulling a puck back and letting go shoots it the other way" {
  tab = open_game()
  pull_back(tab)
  expect tab.texts(css(".figure")) == ["0°", "20%"] and tab.texts(css(".sling")) == ["20"]
  tab.pointer_up()
  expect becomes_true(5s, () => tab.is_enabled("Shoot"))
  expect tile_of(tab, 1) == (4, 4) and tab.is_visible("4 tiles crumbled.")
}

test "a pull from the open floor aims the puck that's picked, up to full power" {
  tab = open_game()
  Hand.mouse.press(tab, 8.5, 8.5)
  tab.pointer_up()
  Hand.mouse.press(tab, 6.0, 5.0)
  Hand.mouse.move_to(tab, 1.0, 5.0)
  expect tab.attribute("Puck 4", "aria-pressed") == "true"
  expect tab.texts(css(".figure")) == ["90°", "100%"]
}

test "sliding back to the puck calls the shot off" {
  tab = open_game()
  pull_back(tab)
  expect tab.count(css(".guide")) == 1
  Hand.mouse.move_to(tab, 4.5, 8.7)
  expect tab.count(css(".guide")) == 0
  tab.pointer_up()
  expect_no_shot(tab)
}

test "Escape calls the shot off" {
  tab = open_game()
  pull_back(tab)
  tab.press("escape")
  tab.pointer_up()
  expect_no_shot(tab)
}

test "N does nothing during a pull, and picks the next puck once that's called off" {
  tab = open_game()
  Hand.mouse.press(tab, 4.5, 8.5)
  Hand.mouse.move_to(tab, 4.5, 10.0)
  tab.press("n")
  expect aim_shown(tab) == ["Puck 2", "0°", "43%", "43"]
  tab.press("escape")
  tab.pointer_up()
  tab.press("n")
  expect aim_shown(tab) == ["Puck 3", "0°", "20%"]
  expect_red_still_to_shoot(tab)
}

test "the mouse's right button calls off a pull, whether it's the mouse's or a finger's" {
  hand = each(Hand.all)
  tab = open_game_for(hand)
  hand.press(tab, 4.5, 8.5)
  hand.move_to(tab, 4.5, 10.0)
  expect tab.count(css(".sling .band")) == 1
  if hand == :mouse { tab.fire_event(board, "contextmenu") } else { tab.right_click(board) }
  hand.lift(tab)
  expect_no_shot(tab)
}

test "leaving the window calls the shot off" {
  tab = open_game()
  pull_back(tab)
  tab.hide()
  tab.show()
  tab.pointer_up()
  expect_no_shot(tab)
}

test "a pull that begins while pucks are moving does nothing" {
  tab = open_game()
  tab.click("Shoot")
  pull_back(tab)
  wait(4s)
  tab.pointer_up()
  expect tab.is_enabled("Shoot") and tab.count(css(".sling")) == 0
}

test "a pass drops a pull, so letting go doesn't shoot for the rival" {
  tab = open_game()
  pull_back(tab)
  tab.press("p")
  wait(1s)
  tab.pointer_up()
  expect_no_shot(tab)
  expect tab.texts(css("ol li > *")) == ["1. Red", "Passed."]
}

test "a touch that's interrupted doesn't shoot" {
  tab = open_blank_tab()
  tab.add_touch_screen()
  tab.visit("/")
  tab.finger_down(board, 270.0, 510.0)
  tab.finger_move(board, 270.0, 563.7)
  expect tab.texts(css(".sling")) == ["20"]
  tab.cancel_touch()
  expect_no_shot(tab)
}

test "a click that slips off a puck's edge picks it, and doesn't shoot" {
  hand = each(Hand.all)
  tab = open_game_for(hand)
  hand.press(tab, 4.87, 8.5)
  hand.move_to(tab, each(5.02, 5.3), 8.5)
  hand.lift(tab)
  expect_no_shot(tab)
  expect tab.attribute("Puck 2", "aria-pressed") == "true"
  expect tab.count(css("ol li")) == 0 and tab.texts(css(".up strong")) == ["Red"]
}

test "a pull can ease back to a weak shot, close to where it began" {
  hand = each(Hand.all)
  tab = open_game_for(hand)
  hand.press(tab, 4.87, 8.5)
  hand.move_to(tab, 6.0, 8.5)
  expect tab.texts(css(".figure")) == ["270°", "43%"]
  hand.move_to(tab, 5.1, 8.5)
  expect tab.texts(css(".figure")) == ["270°", "9%"]
  hand.lift(tab)
  expect tab.texts(css(".figure")) == ["270°", "9%"] and tab.is_disabled("Shoot")
  wait(3s)
  expect tab.texts(css("ol b")) == ["1. Red"] and tile_of(tab, 1) == (3, 8)
}

test "a press that stays within half a tile of where it began only ever picks a puck" {
  set_time_limit(120s)
  hand = each(Hand.all)
  var rng = random.new(Int(hand)), picked = 0
  tab = open_game_for(hand)
  pucks = Arena.well.opening(:red).pucks
  for _ in 0..30 {
    // Most presses are on or beside a puck of Red's, and the rest are around one of Gold's.
    near = pucks[if rng.chance(0.8) { rng.below(4) } else { rng.between(4, 7) }]
    start = near.position + Vector.heading(rng.below(360)) * (1.05 * rng.float())
    hand.press(tab, start.x, start.y)
    for _ in 0..2 {
      place = start + Vector.heading(rng.below(360)) * (0.49 * rng.float().sqrt())
      hand.move_to(tab, place.x, place.y)
    }

    hand.lift(tab)
    expect tab.texts(css("[role=status]")) == ["Red to shoot. Pull a puck back, and let go."]
    if near.team == :red and (start - near.position).length() < 0.9 { picked = near.id }
    expect tab.attribute("Puck {picked + 1}", "aria-pressed") == "true"
  }
}
