// A finger that rests before it pulls, or on the way.
import random
import test_tabs { BrowserTab, css, wait }
import ../helpers {
  Hand, aim_shown, board, expect_pull_shoots, expect_red_still_to_shoot, open_game_for,
  open_touch_game,
}
import ../rules/vector { Vector }

with test_tabs

// A phone asks for a menu when a finger rests, and a test's finger doesn't do that by itself.
fn rest_finger(tab: BrowserTab, time: Duration) {
  wait(500ms)
  tab.fire_event(board, "contextmenu")
  wait(time - 500ms)
}

test "a finger can rest on a puck or the open floor, and then pull" {
  set_time_limit(120s)
  (x, y, time) = each((2.5, 8.5, 1s), (2.5, 8.5, 3s), (5.5, 6.5, 1s))
  tab = open_touch_game(390, 800)
  Hand.finger.press(tab, x, y)
  rest_finger(tab, time)
  expect_pull_shoots(tab, x, y)
}

test "a finger that rests on a puck and lifts only picks it" {
  tab = open_touch_game(390, 800)
  Hand.finger.press(tab, 6.5, 8.5)
  rest_finger(tab, 2s)
  tab.finger_up()
  expect tab.attribute("Puck 3", "aria-pressed") == "true"
  expect_red_still_to_shoot(tab)
}

test "a finger's pull is the same as the mouse's, wherever it rests and for however long" {
  set_time_limit(120s)
  var rng = random.new(1), bands = 0
  tab = open_game_for(:finger)
  tab.set_frame_rate(4)
  for _ in 0..8 {
    path = List.filled_by(3, _ => Vector { x: 11.0 * rng.float(), y: 6.0 + 5.0 * rng.float() })
    var aims = List<List<Text>>()
    for hand in Hand.all {
      for i, place in path {
        if i == 0 { hand.press(tab, place.x, place.y) } else { hand.move_to(tab, place.x, place.y) }
        if hand == :finger and rng.chance(0.6) { rest_finger(tab, 1s * rng.between(1, 30)) }
      }

      aims.push(aim_shown(tab))
      bands += tab.count(css(".sling .band"))
      tab.press("escape")
      hand.lift(tab)
    }

    expect aims[0] == aims[1]
    expect_red_still_to_shoot(tab)
  }

  expect bands >= 12
}
