import test_tabs { css }
import ./helpers { open_game, open_trick, play_out }

with test_tabs

test "a newly picked puck keeps its usual aim, unless the guide would show it falling" {
  tab = open_game(has_tremors: each(true, false))
  play_out(tab, [(3, 342, 20)])
  tab.click("Puck 1")
  expect tab.texts(css(".figure")) == ["180°", "20%"]
  tab.click("Puck 2")
  expect tab.texts(css(".figure")) == ["198°", "5%"] and tab.count(css(".warning")) == 0
  tab.type("Power", "20")
  expect tab.count(css(".warning")) == 1
}

test "a turn starts with an aim that the guide doesn't show falling" {
  tab = open_game()
  play_out(tab, [(3, 342, 20), (1, 225, 50), (1, 180, 5)])
  expect tab.value("Power") == "5"
    and tab.count(css(".guide")) == 1
    and tab.count(css(".warning")) == 0
  tab.type("Direction", "198")
  tab.type("Power", "20")
  expect tab.count(css(".warning")) == 1
}

test "a trick starts with its usual aim, wherever that leads" {
  tab = open_trick("The Neck")
  expect tab.value("Power") == "20" and tab.count(css(".warning")) == 1
}
