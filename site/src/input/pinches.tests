// Several fingers at once.
import random
import test_tabs { css, wait }
import ../helpers { Hand, board, expect_pull_shoots, expect_red_still_to_shoot, open_touch_game }

with test_tabs

test "a pinch takes no shot, whichever finger lifts first, and one finger can then pull" {
  set_time_limit(120s)
  tab = open_touch_game(390, 800)
  tab.finger_down(board, 300.0, 360.0)
  tab.finger_down(board, 360.0, 300.0, finger: 2)
  tab.finger_move(board, 180.0, 480.0)
  tab.finger_move(board, 480.0, 180.0, finger: 2)
  (first, second, gap) = each((1, 2, 0s), (1, 2, 1s), (2, 1, 1s))
  tab.finger_up(finger: first)
  wait(gap)
  tab.finger_up(finger: second)
  expect_red_still_to_shoot(tab)
  Hand.finger.press(tab, 2.5, 8.5)
  expect_pull_shoots(tab, 2.5, 8.5)
}

test "however fingers come and go, only one that has had the floor to itself can pull" {
  set_time_limit(120s)
  var rng = random.new(2), down = List<Int>(), is_alone = false, pulls = 0, pinches = 0
  tab = open_touch_game(390, 800)
  for _ in 0..40 {
    finger = if down.size >= 2 and rng.chance(0.7) { down[rng.below(2)] } else { rng.between(1, 3) }
    if down.has(finger) {
      // A true pull would shoot, and the rest of the steps need it to be Red's turn.
      if is_alone { tab.press("escape") }
      tab.finger_up(finger: finger)
      down.retain(other => other != finger)
      is_alone = false
    } else {
      // Some fingers end up above the floor, and lift there.
      x = 60.0 + 540.0 * rng.float()
      tab.finger_down(board, x, 450.0 + 150.0 * rng.float(), finger: finger)
      tab.finger_move(board, x, -60.0 + 400.0 * rng.float(), finger: finger)
      is_alone = down.is_empty()
      down.push(finger)
      if is_alone { pulls += 1 } else { pinches += 1 }
    }

    expect (tab.count(css(".sling .band")) == 1) == is_alone
    expect_red_still_to_shoot(tab)
  }

  expect pulls >= 3 and pinches >= 10
}

test "a finger that rests beside the floor is no part of a pinch" {
  tab = open_touch_game(390, 800)
  tab.finger_down(css("h1"), 20.0, 10.0, finger: 2)
  Hand.finger.press(tab, 2.5, 8.5)
  expect_pull_shoots(tab, 2.5, 8.5)
}

test "a finger counts toward a pinch though it landed while a turn played out" {
  tab = open_touch_game(390, 800)
  tab.press("p")
  tab.finger_down(board, 300.0, 360.0)
  wait(1s)
  tab.finger_down(board, 360.0, 300.0, finger: 2)
  tab.finger_move(board, 480.0, 180.0, finger: 2)
  for finger in [2, 1] { tab.finger_up(finger: finger) }
  expect tab.texts(css("[role=status]")) == ["Gold to shoot. Pull a puck back, and let go."]
}

test "the floor takes a pull again after a pinch that's interrupted, or ends beneath a dialog" {
  set_time_limit(120s)
  tab = open_touch_game(390, 800)
  tab.finger_down(board, 300.0, 360.0)
  tab.finger_down(board, 360.0, 300.0, finger: 2)
  if each(true, false) {
    tab.cancel_touch()
  } else {
    tab.press_in("How to play", "enter")
    expect tab.is_visible("Got it")
    for finger in [1, 2] { tab.finger_up(finger: finger) }
    tab.press("escape")
    tab.focus(board)
  }

  Hand.finger.press(tab, 2.5, 8.5)
  expect_pull_shoots(tab, 2.5, 8.5)
}
