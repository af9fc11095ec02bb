import test_tabs { BoundingBox, BrowserTab, css, wait }
import ./helpers { open_game_on_phone }
import ./rules/vector { Vector }

with test_tabs

const page = css("html")

// In pixels from the window's corner.
fn middle_of(tab: BrowserTab, target: Str) -> Vector {
  box = tab.bounding_box(target)
  Vector { x: box.x + box.width / 2.0, y: box.y + box.height / 2.0 }
}

type Hand = mouse | finger

// Presses whatever is at that spot of the window, even if it's disabled.
fn Hand.hold(self, tab: BrowserTab, spot: Vector, time: Duration = 0s) {
  box = tab.bounding_box(page)
  if self == :finger {
    tab.finger_down(page, spot.x - box.x, spot.y - box.y)
  } else {
    tab.point_at(page, spot.x - box.x, spot.y - box.y)
    tab.pointer_down()
  }

  wait(time)
  if self == :finger { tab.finger_up() } else { tab.pointer_up() }
}

fn turns_taken(tab: BrowserTab) -> Int {
  wait(4s)
  tab.count(css("ol li"))
}

fn open_quick_game(width: Int = 1280, height: Int = 800) -> BrowserTab {
  tab = open_game_on_phone(width, height)
  tab.set_frame_rate(5)
  wait(1s)
  tab
}

test "a second click on Pass does nothing though it's held, and one a second later passes" {
  set_time_limit(120s)
  (gap, turns, team) = each((300ms, 1, "Gold"), (1s, 2, "Red"))
  tab = open_quick_game()
  spot = middle_of(tab, "Pass")
  Hand.mouse.hold(tab, spot)
  wait(gap)
  Hand.mouse.hold(tab, spot, time: 600ms)
  expect turns_taken(tab) == turns and tab.texts(css(".up strong")) == [team]
}

test "a second tap on Start doesn't press the Pass beneath it, and one a second later does" {
  set_time_limit(120s)
  (gap, turns, team) = each((450ms, 0, "Red"), (1s, 1, "Gold"))
  tab = open_quick_game(width: 390, height: 620)
  tab.tap("New game")
  wait(1s)
  tab.hover("Start")
  spot = middle_of(tab, "Start")
  tab.tap("Start")
  wait(gap)
  expect tab.bounding_box("Pass")
    .overlaps(BoundingBox { x: spot.x, y: spot.y, width: 1.0, height: 1.0 })
  Hand.finger.hold(tab, spot, time: 100ms)
  expect turns_taken(tab) == turns and tab.texts(css(".up strong")) == [team]
}

test "the arrow keys turn the next aim after a double click on Pass or Shoot" {
  set_time_limit(120s)
  (button, saved) = each(("Pass", `"is_pass":true`), ("Shoot", `"puck":0,"heading":0,"power":20,`))
  tab = open_quick_game()
  spot = middle_of(tab, button)
  Hand.mouse.hold(tab, spot)
  wait(150ms)
  Hand.mouse.hold(tab, spot)
  expect turns_taken(tab) == 1 and tab.value("Direction") == "180"
  expect (tab.stored(:local, "the-hole-keeps-growing") else "").contains(saved)
  tab.press("right")
  expect tab.value("Direction") == "181"
}
