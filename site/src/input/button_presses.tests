import random
import test_tabs { BoundingBox, BrowserTab, css, wait }
import ../helpers { Hand, board, middle_of, open_touch_game, save_key }

with test_tabs

const moves = ["Shoot", "Pass"]

fn turns_taken(tab: BrowserTab) -> Int {
  wait(4s)
  tab.count(css("ol li"))
}

fn open_quick_game(width: Int = 1280, height: Int = 800, has_tremors: Bool = true) -> BrowserTab {
  tab = open_touch_game(width, height, has_tremors: has_tremors)
  tab.set_frame_rate(5)
  tab
}

test "a second click on Pass does nothing though it's held, and one a second later passes" {
  set_time_limit(120s)
  (gap, turns, team) = each((300ms, 1, "Gold"), (1s, 2, "Red"))
  tab = open_quick_game()
  spot = middle_of(tab.bounding_box("Pass"))
  Hand.mouse.hold(tab, spot)
  wait(gap)
  Hand.mouse.hold(tab, spot, time: 600ms)
  expect turns_taken(tab) == turns and tab.texts(css(".up strong")) == [team]
}

test "a second tap on Start doesn't press the Pass beneath it, and one a second later does" {
  set_time_limit(120s)
  (gap, turns, team) = each((450ms, 0, "Red"), (1s, 1, "Gold"))
  tab = open_quick_game(width: 390, height: 620)
  tab.tap("New game")
  wait(1s)
  tab.hover("Start")
  spot = middle_of(tab.bounding_box("Start"))
  tab.tap("Start")
  wait(gap)
  expect tab.bounding_box("Pass")
    .overlaps(BoundingBox { x: spot.x, y: spot.y, width: 1.0, height: 1.0 })
  Hand.finger.hold(tab, spot, time: 100ms)
  expect turns_taken(tab) == turns and tab.texts(css(".up strong")) == [team]
}

test "the arrow keys turn the next aim after a double click on Pass or Shoot" {
  set_time_limit(120s)
  (button, saved) = each(("Pass", `"is_pass":true`), ("Shoot", `"puck":0,"heading":0,"power":20,`))
  tab = open_quick_game()
  spot = middle_of(tab.bounding_box(button))
  Hand.mouse.hold(tab, spot)
  wait(150ms)
  Hand.mouse.hold(tab, spot)
  expect turns_taken(tab) == 1 and tab.value("Direction") == "180"
  expect (tab.stored(:local, save_key) else "").contains(saved)
  tab.press("right")
  expect tab.value("Direction") == "181"
}

test "a press on Shoot or Pass counts exactly if it began between turns, however long it's held" {
  set_time_limit(120s)
  hand = each(Hand.all)
  var rng = random.new(Int(hand)), turns = 0, dropped = 0
  tab = open_quick_game(has_tremors: false)
  for _ in 0..8 {
    tab.type("Power", "5")
    (first, second) = (moves[rng.below(2)], middle_of(tab.bounding_box(moves[rng.below(2)])))
    hand.hold(tab, middle_of(tab.bounding_box(first)))
    wait(100ms * rng.between(1, 12))
    is_between_turns = tab.is_enabled("Shoot")
    hand.hold(tab, second, time: 300ms * rng.below(8))
    if is_between_turns { turns += 2 } else { (turns, dropped) = (turns + 1, dropped + 1) }
    expect turns_taken(tab) == turns and tab.is_focused(board)
  }

  expect 2 <= dropped <= 6
}

test "however a click or tap closes a dialog, Shoot and Pass wait 0.7 seconds and no longer" {
  set_time_limit(120s)
  (opener, closer) = each(
    ("New game", "Start"),
    ("New game", "Cancel"),
    ("Trick shots", "Close"),
    ("Trick shots", css("dialog b", text: "The Neck")),
    ("How to play", "Got it"),
    ("How to play", "outside"),
  )

  var rng = random.new(closer.size)
  tab = open_quick_game()
  for (gap, turns) in [(50ms * rng.below(13), 0), (690ms, 0), (710ms, 1)] {
    hand = Hand.all[rng.below(2)]
    tab.click(opener)
    wait(1s)
    if closer == "outside" {
      tab.point_at(css("dialog"), -20.0, 100.0)
      tab.pointer_down()
      tab.pointer_up()
    } else if hand == :finger {
      tab.tap(closer)
    } else {
      tab.click(closer)
    }

    wait(gap)
    button = if tab.is_visible("Pass") { moves[rng.below(2)] } else { "Shoot" }
    hand.hold(tab, middle_of(tab.bounding_box(button)), time: 300ms * rng.below(5))
    expect turns_taken(tab) == turns
  }
}

test "neither button waits after a key closes a dialog, and no key waits at all" {
  set_time_limit(120s)
  tab = open_quick_game()
  for key in ["enter", "escape"] {
    tab.click("New game")
    tab.click("A friend")
    tab.press_in("Start", key)
    tab.click("Pass")
    wait(1s)
  }

  expect turns_taken(tab) == 2
  tab.click("New game")
  tab.click("Start")
  tab.press_in("Pass", "enter")
  expect turns_taken(tab) == 1
}

test "wherever the second half of a double click on Start lands, the floor keeps its keys" {
  set_time_limit(120s)
  tab = open_quick_game()
  for (width, height) in [
    (1280, 800), (1000, 600), (800, 950), (390, 620), (390, 800), (667, 375),
  ] {
    tab.resize(width, height)
    tab.click("New game")
    wait(1s)
    tab.double_click("Start")
    expect turns_taken(tab) == 0 and tab.is_focused(board)
  }
}
