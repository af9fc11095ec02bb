import test_tabs { css, wait }
import ../helpers { line_up, open_game, open_trick, strike, tile_of }

with test_tabs

test "a whole turn can be played by keyboard" {
  tab = open_game()
  for key in ["n", "shift+left", "left", "up"] { tab.press(key) }
  expect tab.texts(css(".figure")) == ["349°", "25%"]
  for key in ["shift+right", "right", "down", "space"] { tab.press(key) }
  wait(4s)
  expect tile_of(tab, 1) == (4, 4)
}

test "the power stops at its ends, and the pucks go round" {
  tab = open_game()
  for _ in 0..4 { tab.press("n") }
  expect tab.attribute("Puck 1", "aria-pressed") == "true"
  for _ in 0..5 { tab.press("down") }
  expect tab.value("Power") == "5"
  for _ in 0..25 { tab.press("up") }
  expect tab.value("Power") == "100"
}

test "a held arrow goes on turning, but a held Space shoots only once" {
  tab = open_game()
  tab.key_down("right")
  tab.key_repeat("right")
  tab.key_up("right")
  expect tab.value("Direction") == "2"
  tab.key_down("space")
  wait(4s)
  tab.key_repeat("space")
  expect tab.is_enabled("Shoot")
}

test "a Space that's still held from the last shot doesn't sweep the ending away" {
  tab = open_trick("The Neck")
  tab.set_frame_rate(10)
  tab.key_down("space")
  wait(5s)
  tab.key_repeat("space")
  tab.key_up("space")
  expect tab.is_visible("Not quite")
}

test "however a round ends, its button takes a fresh press, and not a key that was held" {
  set_time_limit(120s)
  key = each("space", "enter")
  (trick, puck, heading, power, button) = each(
    ("The Neck", 1, 90, 10, "Try again"),
    ("The Neck", 1, 90, 30, "Next trick"),
    ("Borrowed Puck", 1, 38, 60, "Play a game"),
    ("", 2, 115, 100, "Play again"),
  )

  tab = if trick == "" { open_game(floor: "Rafts") } else { open_trick(trick) }
  tab.set_frame_rate(4)
  if trick == "" {
    for (earlier_heading, earlier_power) in [(20, 90), (35, 60)] {
      strike(tab, 1, earlier_heading, earlier_power)
      wait(15s)
    }
  }

  line_up(tab, puck, heading, power)
  tab.focus(if key == "space" { css("#board") } else { "Shoot" })
  tab.key_down(key)
  wait(15s)
  tab.key_repeat(key)
  tab.key_up(key)
  expect tab.count(css(".ending")) == 1 and tab.is_focused(button)
  tab.press(key)
  expect tab.count(css(".ending")) == 0 and tab.count(css("ol li")) == 0
}
