// A floor that moves beneath a press.
import random
import test_tabs { BrowserTab, css, wait }
import ../helpers { Hand, aim_shown, board, expect_red_still_to_shoot, open_game, open_game_for }
import ../rules/vector { Vector }

with test_tabs

type Disturbance = scroll | resize

// Where a place on the floor is in the window, in pixels.
fn pixel_of(tab: BrowserTab, place: Vector) -> Vector {
  box = tab.bounding_box(board)
  in_units = place * 60.0 + Vector { x: 18.0, y: 18.0 }
  Vector { x: box.x, y: box.y } + in_units * (box.width / 696.0)
}

// Drags to a pixel of the window, wherever the floor now is.
fn move_to_pixel(tab: BrowserTab, hand: Hand, pixel: Vector) {
  corner = pixel_of(tab, Vector {})
  place = (pixel - corner) / (pixel_of(tab, Vector { x: 1.0 }) - corner).x
  hand.move_to(tab, place.x, place.y)
}

test "a click only picks a puck, though the page scrolls during it" {
  tab = open_game()
  tab.resize(800, 950)
  Hand.mouse.press(tab, 4.5, 8.5)
  pressed = pixel_of(tab, Vector { x: 4.5, y: 8.5 })
  tab.scroll_by(css(".puck[data-id='1'] .cap"), 0.0, 100.0)
  wait(1s)
  expect (pressed - pixel_of(tab, Vector { x: 4.5, y: 8.5 })).y.round() == 100.0
  move_to_pixel(tab, :mouse, pressed + Vector { x: 1.0 })
  tab.pointer_up()
  expect_red_still_to_shoot(tab)
  expect tab.attribute("Puck 2", "aria-pressed") == "true"
}

test "however the floor moves beneath a press, it gives the shot that it had or none" {
  set_time_limit(120s)
  (hand, disturbance) = (each(Hand.all), each(Disturbance.all))
  var rng = random.new(Int(hand) * 2 + Int(disturbance))
  tab = open_game_for(hand)
  tab.set_frame_rate(4)
  for is_click in [true, false, true, false] {
    tab.resize(rng.between(500, 800), 850)
    tab.press_in(board, "home")
    wait(1s)
    start = Vector { x: F64(rng.between(1, 4)) * 2.0 + 0.5, y: 8.5 }
    end = start + Vector.heading(rng.below(360)) * if is_click { 0.2 } else { 1.5 }
    hand.press(tab, start.x, start.y)
    hand.move_to(tab, end.x, end.y)
    (pixel, before) = (pixel_of(tab, end), aim_shown(tab))
    expect (tab.count(css(".sling .band")) == 0) == is_click

    match disturbance {
      :scroll => tab.press("pagedown")
      :resize => tab.resize(rng.between(1600, 1900), rng.between(900, 1150))
    }

    wait(1s)
    expect (pixel_of(tab, end) - pixel).length() > 20.0

    // The pointer slips by a pixel, and comes back.
    for slip in [1.0, 0.0] { move_to_pixel(tab, hand, pixel + Vector { x: slip }) }
    expect aim_shown(tab) == before or tab.count(css(".sling")) == 0
    if not is_click { tab.press("escape") }
    hand.lift(tab)
    expect_red_still_to_shoot(tab)
  }
}
