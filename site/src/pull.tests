import random
import test_tabs { BrowserTab, becomes_true, css, open_blank_tab, wait }
import ./helpers { Hand, board, open_game, open_touch_game, row, tile_of }
import ./rules/arena { Arena }

// Takes hold of Red's second puck, and pulls it straight down for a shot of power 20.
fn pull_back(tab: BrowserTab) {
  Hand.mouse.press(tab, 4.6, 8.4)
  Hand.mouse.move_to(tab, 4.5, 9.395)
}

fn expect_no_shot(tab: BrowserTab) {
  wait(3s)
  expect row(tab, 8) == "43332223334" and tab.count(css(".sling")) == 0
  expect tab.is_enabled("Shoot")
}

test "pulling a puck back and letting go shoots it the other way" with test_tabs {
  tab = open_game()
  pull_back(tab)
  expect tab.texts(css(".figure")) == ["0°", "20%"] and tab.texts(css(".sling")) == ["20"]
  tab.pointer_up()
  expect becomes_true(5s, () => tab.is_enabled("Shoot"))
  expect tile_of(tab, 1) == (4, 4) and tab.is_visible("4 tiles crumbled.")
}

test "a pull from the open floor aims the puck that's picked, up to full power" with test_tabs {
  tab = open_game()
  Hand.mouse.press(tab, 8.5, 8.5)
  tab.pointer_up()
  Hand.mouse.press(tab, 6.0, 5.0)
  Hand.mouse.move_to(tab, 1.0, 5.0)
  expect tab.attribute("Puck 4", "aria-pressed") == "true"
  expect tab.texts(css(".figure")) == ["90°", "100%"]
}

test "sliding back to the puck calls the shot off" with test_tabs {
  tab = open_game()
  pull_back(tab)
  expect tab.count(css(".guide")) == 1
  Hand.mouse.move_to(tab, 4.5, 8.7)
  expect tab.count(css(".guide")) == 0
  tab.pointer_up()
  expect_no_shot(tab)
}

test "Escape calls the shot off" with test_tabs {
  tab = open_game()
  pull_back(tab)
  tab.press("escape")
  tab.pointer_up()
  expect_no_shot(tab)
}

test "leaving the window calls the shot off" with test_tabs {
  tab = open_game()
  pull_back(tab)
  tab.hide()
  tab.show()
  tab.pointer_up()
  expect_no_shot(tab)
}

test "a pull that begins while pucks are moving does nothing" with test_tabs {
  tab = open_game()
  tab.click("Shoot")
  pull_back(tab)
  wait(4s)
  tab.pointer_up()
  expect tab.is_enabled("Shoot") and tab.count(css(".sling")) == 0
}

test "a pass drops a pull, so letting go doesn't shoot for the rival" with test_tabs {
  tab = open_game()
  pull_back(tab)
  tab.press("p")
  wait(1s)
  tab.pointer_up()
  expect_no_shot(tab)
  expect tab.texts(css("ol li > *")) == ["1. Red", "Passed."]
}

test "a touch that's interrupted doesn't shoot" with test_tabs {
  tab = open_blank_tab()
  tab.add_touch_screen()
  tab.visit("/")
  tab.finger_down(board, 270.0, 510.0)
  tab.finger_move(board, 270.0, 563.7)
  expect tab.texts(css(".sling")) == ["20"]
  tab.cancel_touch()
  expect_no_shot(tab)
}

fn open_game_for(hand: Hand) -> BrowserTab {
  if hand == :mouse { open_game() } else { open_touch_game(1280, 800) }
}

test "a click that slips off a puck's edge picks it, and doesn't shoot" with test_tabs {
  hand = each(Hand.all)
  tab = open_game_for(hand)
  hand.press(tab, 4.87, 8.5)
  hand.move_to(tab, each(5.02, 5.3), 8.5)
  hand.lift(tab)
  expect_no_shot(tab)
  expect tab.attribute("Puck 2", "aria-pressed") == "true"
  expect tab.count(css("ol li")) == 0 and tab.texts(css(".up strong")) == ["Red"]
}

test "a pull can ease back to a weak shot, close to where it began" with test_tabs {
  hand = each(Hand.all)
  tab = open_game_for(hand)
  hand.press(tab, 4.87, 8.5)
  hand.move_to(tab, 6.0, 8.5)
  expect tab.texts(css(".figure")) == ["270°", "43%"]
  hand.move_to(tab, 5.1, 8.5)
  expect tab.texts(css(".figure")) == ["270°", "9%"]
  hand.lift(tab)
  expect tab.texts(css(".figure")) == ["270°", "9%"] and tab.is_disabled("Shoot")
  wait(3s)
  expect tab.texts(css("ol b")) == ["1. Red"] and tile_of(tab, 1) == (3, 8)
}

test "a press that stays within half a tile of where it began only ever picks a puck"
    with test_tabs {
  set_time_limit(120s)
  hand = each(Hand.all)
  var rng = random.new(Int(hand)), picked = 0
  tab = open_game_for(hand)
  pucks = Arena.well.opening(:red).pucks
  for _ in 0..30 {
    // Most presses are on or beside a puck of Red's, and the rest are around one of Gold's.
    near = pucks[if rng.chance(0.8) { rng.below(4) } else { rng.between(4, 7) }]
    start = near.position + Vector.heading(rng.below(360)) * (1.05 * rng.float())
    hand.press(tab, start.x, start.y)
    for _ in 0..2 {
      place = start + Vector.heading(rng.below(360)) * (0.49 * rng.float().sqrt())
      hand.move_to(tab, place.x, place.y)
    }

    hand.lift(tab)
    expect tab.texts(css("[role=status]")) == ["Red to shoot. Pull a puck back, and let go."]
    if near.team == :red and (start - near.position).length() < 0.9 { picked = near.id }
    expect tab.attribute("Puck {picked + 1}", "aria-pressed") == "true"
  }
}

// A phone asks for a menu when a finger rests, and a test's finger doesn't do that by itself.
fn rest_finger(tab: BrowserTab, time: Duration) {
  wait(500ms)
  tab.fire_event(board, "contextmenu")
  wait(time - 500ms)
}

// Ends a finger's pull a tile and a half below where it began, with Red's first puck picked.
fn expect_pull_shoots(tab: BrowserTab, x: F64, y: F64) {
  Hand.finger.move_to(tab, x, y + 1.5)
  expect tab.count(css(".sling .band")) == 1 and tab.texts(css(".figure")) == ["0°", "43%"]
  tab.set_frame_rate(10)
  tab.finger_up()
  wait(4s)
  expect tab.texts(css("ol li > *")) == ["1. Red", "The floor held."]
  expect row(tab, 5) == "32122.22223"
}

fn expect_red_still_to_shoot(tab: BrowserTab) {
  expect tab.texts(css("[role=status]")) == ["Red to shoot. Pull a puck back, and let go."]
  expect tab.count(css("ol li")) == 0 and tab.count(css(".puck[data-team=red]")) == 4
}

test "a finger can rest on a puck or the open floor, and then pull" with test_tabs {
  set_time_limit(120s)
  (x, y, time) = each((2.5, 8.5, 1s), (2.5, 8.5, 3s), (5.5, 6.5, 1s))
  tab = open_touch_game(390, 800)
  Hand.finger.press(tab, x, y)
  rest_finger(tab, time)
  expect_pull_shoots(tab, x, y)
}

test "a finger that rests on a puck and lifts only picks it" with test_tabs {
  tab = open_touch_game(390, 800)
  Hand.finger.press(tab, 6.5, 8.5)
  rest_finger(tab, 2s)
  tab.finger_up()
  expect tab.attribute("Puck 3", "aria-pressed") == "true"
  expect_red_still_to_shoot(tab)
}

// The puck that's picked, the direction and the power.
fn aim_shown(tab: BrowserTab) -> List<Text> {
  [tab.name_of(css(".segmented [aria-pressed=true]"))] + tab.texts(css(".figure, .sling"))
}

test "a finger's pull is the same as the mouse's, wherever it rests and for however long"
    with test_tabs {
  set_time_limit(120s)
  var rng = random.new(1), bands = 0
  tab = open_game_for(:finger)
  tab.set_frame_rate(4)
  for _ in 0..8 {
    path = List.filled_by(3, _ => Vector { x: 11.0 * rng.float(), y: 6.0 + 5.0 * rng.float() })
    var aims = List<List<Text>>()
    for hand in Hand.all {
      for i, place in path {
        if i == 0 { hand.press(tab, place.x, place.y) } else { hand.move_to(tab, place.x, place.y) }
        if hand == :finger and rng.chance(0.6) { rest_finger(tab, 1s * rng.between(1, 30)) }
      }

      aims.push(aim_shown(tab))
      bands += tab.count(css(".sling .band"))
      tab.press("escape")
      hand.lift(tab)
    }

    expect aims[0] == aims[1]
    expect_red_still_to_shoot(tab)
  }

  expect bands >= 12
}

test "the mouse's right button calls off a pull, whether it's the mouse's or a finger's"
    with test_tabs {
  hand = each(Hand.all)
  tab = open_game_for(hand)
  hand.press(tab, 4.5, 8.5)
  hand.move_to(tab, 4.5, 10.0)
  expect tab.count(css(".sling .band")) == 1
  if hand == :mouse { tab.fire_event(board, "contextmenu") } else { tab.right_click(board) }
  hand.lift(tab)
  expect_no_shot(tab)
}

test "a pinch takes no shot, whichever finger lifts first, and one finger can then pull"
    with test_tabs {
  set_time_limit(120s)
  tab = open_touch_game(390, 800)
  tab.finger_down(board, 300.0, 360.0)
  tab.finger_down(board, 360.0, 300.0, finger: 2)
  tab.finger_move(board, 180.0, 480.0)
  tab.finger_move(board, 480.0, 180.0, finger: 2)
  (first, second, gap) = each((1, 2, 0s), (1, 2, 1s), (2, 1, 1s))
  tab.finger_up(finger: first)
  wait(gap)
  tab.finger_up(finger: second)
  expect_red_still_to_shoot(tab)
  Hand.finger.press(tab, 2.5, 8.5)
  expect_pull_shoots(tab, 2.5, 8.5)
}

test "however fingers come and go, only one that has had the floor to itself can pull"
    with test_tabs {
  set_time_limit(120s)
  var rng = random.new(2), down = List<Int>(), is_alone = false, pulls = 0, pinches = 0
  tab = open_touch_game(390, 800)
  for _ in 0..40 {
    finger = if down.size >= 2 and rng.chance(0.7) { down[rng.below(2)] } else { rng.between(1, 3) }
    if down.has(finger) {
      // A true pull would shoot, and the rest of the steps need it to be Red's turn.
      if is_alone { tab.press("escape") }
      tab.finger_up(finger: finger)
      down.retain(other => other != finger)
      is_alone = false
    } else {
      // Some fingers end up above the floor, and lift there.
      x = 60.0 + 540.0 * rng.float()
      tab.finger_down(board, x, 450.0 + 150.0 * rng.float(), finger: finger)
      tab.finger_move(board, x, -60.0 + 400.0 * rng.float(), finger: finger)
      is_alone = down.is_empty()
      down.push(finger)
      if is_alone { pulls += 1 } else { pinches += 1 }
    }

    expect (tab.count(css(".sling .band")) == 1) == is_alone
    expect_red_still_to_shoot(tab)
  }

  expect pulls >= 3 and pinches >= 10
}

test "a finger counts toward a pinch though it landed while a turn played out" with test_tabs {
  tab = open_touch_game(390, 800)
  tab.press("p")
  tab.finger_down(board, 300.0, 360.0)
  wait(1s)
  tab.finger_down(board, 360.0, 300.0, finger: 2)
  tab.finger_move(board, 480.0, 180.0, finger: 2)
  for finger in [2, 1] { tab.finger_up(finger: finger) }
  expect tab.texts(css("[role=status]")) == ["Gold to shoot. Pull a puck back, and let go."]
}

test "the floor takes a pull again after a pinch that's interrupted, or ends beneath a dialog"
    with test_tabs {
  set_time_limit(120s)
  tab = open_touch_game(390, 800)
  tab.finger_down(board, 300.0, 360.0)
  tab.finger_down(board, 360.0, 300.0, finger: 2)
  if each(true, false) {
    tab.cancel_touch()
  } else {
    tab.press_in("How to play", "enter")
    expect tab.is_visible("Got it")
    for finger in [1, 2] { tab.finger_up(finger: finger) }
    tab.press("escape")
    tab.focus(board)
  }

  Hand.finger.press(tab, 2.5, 8.5)
  expect_pull_shoots(tab, 2.5, 8.5)
}

// Where a place on the floor is in the window, in pixels.
fn pixel_of(tab: BrowserTab, place: Vector) -> Vector {
  box = tab.bounding_box(board)
  in_units = place * 60.0 + Vector { x: 18.0, y: 18.0 }
  Vector { x: box.x, y: box.y } + in_units * (box.width / 696.0)
}

// Drags to a pixel of the window, wherever the floor now is.
fn move_to_pixel(tab: BrowserTab, hand: Hand, pixel: Vector) {
  corner = pixel_of(tab, Vector {})
  place = (pixel - corner) / (pixel_of(tab, Vector { x: 1.0 }) - corner).x
  hand.move_to(tab, place.x, place.y)
}

test "a click only picks a puck, though the page scrolls during it" with test_tabs {
  tab = open_game()
  tab.resize(800, 950)
  Hand.mouse.press(tab, 4.5, 8.5)
  pressed = pixel_of(tab, Vector { x: 4.5, y: 8.5 })
  tab.scroll_by(css(".puck[data-id='1'] .cap"), 0.0, 100.0)
  wait(1s)
  expect (pressed - pixel_of(tab, Vector { x: 4.5, y: 8.5 })).y.round() == 100.0
  move_to_pixel(tab, :mouse, pressed + Vector { x: 1.0 })
  tab.pointer_up()
  expect_red_still_to_shoot(tab)
  expect tab.attribute("Puck 2", "aria-pressed") == "true"
}

type Disturbance = scroll | resize

test "however the floor moves beneath a press, it gives the shot that it had or none"
    with test_tabs {
  set_time_limit(120s)
  (hand, disturbance) = (each(Hand.all), each(Disturbance.all))
  var rng = random.new(Int(hand) * 2 + Int(disturbance))
  tab = open_game_for(hand)
  tab.set_frame_rate(4)
  for is_click in [true, false, true, false] {
    tab.resize(rng.between(500, 800), 850)
    tab.press_in(board, "home")
    wait(1s)
    start = Vector { x: F64(rng.between(1, 4)) * 2.0 + 0.5, y: 8.5 }
    end = start + Vector.heading(rng.below(360)) * if is_click { 0.2 } else { 1.5 }
    hand.press(tab, start.x, start.y)
    hand.move_to(tab, end.x, end.y)
    (pixel, before) = (pixel_of(tab, end), aim_shown(tab))
    expect (tab.count(css(".sling .band")) == 0) == is_click

    match disturbance {
      :scroll => tab.press("pagedown")
      :resize => tab.resize(rng.between(1600, 1900), rng.between(900, 1150))
    }

    wait(1s)
    expect (pixel_of(tab, end) - pixel).length() > 20.0

    // The pointer slips by a pixel, and comes back.
    for slip in [1.0, 0.0] { move_to_pixel(tab, hand, pixel + Vector { x: slip }) }
    expect aim_shown(tab) == before or tab.count(css(".sling")) == 0
    if not is_click { tab.press("escape") }
    hand.lift(tab)
    expect_red_still_to_shoot(tab)
  }
}
