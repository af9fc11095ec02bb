import test_tabs { BrowserTab, becomes_true, css, open_blank_tab, wait }
import ./helpers { open_game, place_of, row }

const board = css("#board")

fn point(tab: BrowserTab, x: F64, y: F64) { tab.point_at(board, x * 60.0, y * 60.0) }

// Takes hold of Red's second puck, and pulls it straight down for a shot of power 20.
fn pull_back(tab: BrowserTab) {
  point(tab, 4.6, 8.4)
  tab.pointer_down()
  point(tab, 4.5, 9.395)
}

fn expect_no_shot(tab: BrowserTab) {
  wait(3s)
  expect row(tab, 8) == "43332223334" and tab.count(css(".sling")) == 0
  expect tab.is_enabled("Shoot")
}

test "pulling a puck back and letting go shoots it the other way" with test_tabs {
  tab = open_game()
  pull_back(tab)
  expect tab.texts(css(".figure")) == ["0°", "20%"] and tab.texts(css(".sling")) == ["20"]
  tab.pointer_up()
  expect becomes_true(5s, () => tab.is_enabled("Shoot"))
  expect place_of(tab, 1) == (4, 4)
}

test "a pull from the open floor aims the puck that's picked, up to full power" with test_tabs {
  tab = open_game()
  point(tab, 8.5, 8.5)
  tab.pointer_down()
  tab.pointer_up()
  point(tab, 6.0, 5.0)
  tab.pointer_down()
  point(tab, 1.0, 5.0)
  expect tab.attribute("Puck 4", "aria-pressed") == "true"
  expect tab.texts(css(".figure")) == ["90°", "100%"]
}

test "sliding back to the puck calls the shot off" with test_tabs {
  tab = open_game()
  pull_back(tab)
  expect tab.count(css(".guide")) == 1
  point(tab, 4.5, 8.7)
  expect tab.count(css(".guide")) == 0
  tab.pointer_up()
  expect_no_shot(tab)
}

test "Escape calls the shot off" with test_tabs {
  tab = open_game()
  pull_back(tab)
  tab.press("escape")
  tab.pointer_up()
  expect_no_shot(tab)
}

test "leaving the window calls the shot off" with test_tabs {
  tab = open_game()
  pull_back(tab)
  tab.hide()
  tab.show()
  tab.pointer_up()
  expect_no_shot(tab)
}

test "a pull that begins while pucks are moving does nothing" with test_tabs {
  tab = open_game()
  tab.click("Shoot")
  pull_back(tab)
  wait(4s)
  tab.pointer_up()
  expect tab.is_enabled("Shoot") and tab.count(css(".sling")) == 0
}

test "a second finger doesn't shoot, and nor does a touch that's interrupted" with test_tabs {
  tab = open_blank_tab()
  tab.add_touch_screen()
  tab.visit("/")
  tab.finger_down(board, 270.0, 510.0)
  tab.finger_move(board, 270.0, 563.7)
  tab.finger_down(board, 510.0, 510.0, finger: 2)
  tab.finger_move(board, 360.0, 360.0, finger: 2)
  tab.finger_up(finger: 2)
  expect tab.texts(css(".sling")) == ["20"]
  tab.cancel_touch()
  expect_no_shot(tab)
}
