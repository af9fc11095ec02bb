import test_tabs { BrowserTab, becomes_true, css, role, wait }
import ./helpers {
  count_shown, latest_report, line_up, open_before_tremor, open_game, open_page, open_touch_game,
  open_trick, play_out, position_shown, row, save_key, start_game, strike,
}

with test_tabs

fn pass(tab: BrowserTab) {
  tab.click("Pass")
  wait(1s)
}

fn expect_one_pass(tab: BrowserTab) {
  expect tab.texts(css("ol li > *")) == ["1. Red", "Passed."]
  expect tab.texts(css(".up strong")) == ["Gold"]
  expect tab.is_enabled("Shoot") and tab.is_enabled("Pass")
}

test "a pass drops the aim and leaves the floor alone, also after a reload and in other tabs" {
  (tab, other) = (open_game(), open_page())
  start = position_shown(tab)
  expect start.count(line => line.starts_with("Puck")) == 8
  line_up(tab, 3, 342, 20)
  tab.click("Pass")
  expect tab.texts(role(:status)) == ["Red passes…"] and tab.is_focused(css("#board"))
  wait(1s)
  for each_tab in [tab, other, open_page(), tab] {
    expect_one_pass(each_tab)
    expect position_shown(each_tab) == start and each_tab.count(css(".tile")) == 120
    expect each_tab.attribute("Puck 1", "aria-pressed") == "true"
    expect each_tab.texts(css(".figure")) == ["180°", "20%"]
    expect count_shown(each_tab) == "Tremor in 4 shots"
    each_tab.reload()
  }
}

test "a pass can answer a pass, and the next shot is the third" {
  tab = open_game()
  tab.set_frame_rate(10)
  for _ in 0..2 { pass(tab) }
  play_out(tab, [(2, 0, 100)])
  for _ in 0..2 {
    expect latest_report(tab) == ["3. Red", "8 tiles crumbled.", "Gold lost 1 puck."]
    expect row(tab, 5) == "3222..22223"
    tab.reload()
  }
}

test "passes are in the ending's total, and there's none after it" {
  tab = open_game()
  tab.set_frame_rate(10)
  for shot in [(3, 342, 20), (2, 18, 20), (2, 270, 20)] {
    play_out(tab, [shot])
    pass(tab)
  }

  play_out(tab, [(1, 90, 30)])
  expect tab.is_visible("Gold wins") and tab.is_visible(role(:img, "Gold has 4 pucks"))
  expect tab.is_disabled("Pass")
  tab.press("p")
  wait(1s)
  expect tab.is_focused("Play again")
  expect tab.is_visible("After 7 shots, the hole has grown from 1 tile to 8.")
}

test "a pass at a count of 1 brings the tremor" {
  has_tremors = each(true, false)
  tab = open_before_tremor(has_tremors: has_tremors)
  pass(tab)
  expect tab.is_visible("A tremor shakes the floor…") == has_tremors
  wait(3s)
  for _ in 0..2 {
    if has_tremors {
      expect latest_report(tab) == ["5. Red", "Passed.", "A tremor took 4 tiles."]
      expect row(tab, 5) == "3222...2223" and count_shown(tab) == "Tremor in 5 shots"
    } else {
      expect latest_report(tab) == ["5. Red", "Passed."] and row(tab, 5) == "32222.22223"
    }

    tab.reload()
  }
}

test "a double click passes once" {
  tab = open_game()
  tab.double_click("Pass")
  wait(2s)
  expect_one_pass(tab)
}

test "a held key passes once" {
  key = each("p", "enter", "space")
  tab = open_game()
  if key != "p" { tab.focus("Pass") }
  tab.key_down(key)
  for _ in 0..20 {
    wait(100ms)
    tab.key_repeat(key)
  }

  tab.key_up(key)
  wait(1s)
  expect_one_pass(tab)
}

test "on a phone, Pass is a finger's size and clear of Shoot, and a double tap passes once" {
  set_time_limit(120s)
  (width, height, gap) = each((320, 568, 100ms), (390, 844, 500ms), (667, 375, 300ms))
  tab = open_touch_game(width, height)
  (shoot, button) = (tab.bounding_box("Shoot"), tab.bounding_box("Pass"))
  expect min(button.width, button.height) >= 44.0 and button.x - (shoot.x + shoot.width) >= 12.0
  expect button.y == shoot.y and button.height == shoot.height
  tab.tap("Pass")
  wait(gap)
  tab.finger_down(css(".moves"), button.x - shoot.x + 20.0, 20.0)
  tab.finger_up()
  wait(2s)
  expect_one_pass(tab)
}

test "a reload can't take back a pass that's under way, but a new game stops it" {
  tab = open_game()
  tab.click("Pass")
  tab.reload()
  expect_one_pass(tab)
  tab.click("Pass")
  start_game(tab)
  wait(2s)
  expect tab.count(css("ol li")) == 0
  expect tab.texts(role(:status)) == ["Red to shoot. Pull a puck back, and let go."]
}

test "P passes, from the floor or any control, and the rival's shot is the second" {
  set_time_limit(120s)
  tab = open_game()
  tab.set_frame_rate(10)
  tab.press_in(each("The floor", "Power", "Puck 2", "How to play"), "p")
  wait(1s)
  expect tab.is_focused(css("#board"))
  play_out(tab, [(2, 180, 100)])
  expect latest_report(tab) == ["2. Gold", "8 tiles crumbled.", "Red lost 1 puck."]
  expect row(tab, 5) == "32222..2223" and tab.texts(css(".up strong")) == ["Red"]
}

test "P does nothing with Ctrl, or in a dialog" {
  tab = open_game()
  tab.press("ctrl+p")
  tab.click("How to play")
  tab.press("p")
  tab.click("Got it")
  wait(1s)
  expect tab.count(css("ol li")) == 0
}

test "P does nothing while the pucks slide" {
  tab = open_game()
  tab.set_frame_rate(10)
  strike(tab, 2, 0, 100)
  wait(300ms)
  tab.press("p")
  wait(10s)
  expect tab.texts(css("ol b")) == ["1. Red"] and tab.texts(css(".up strong")) == ["Gold"]
}

test "the computer answers a pass with the shot that it shows, and P can't pass for it" {
  tab = open_game(rival: "Gentle")
  tab.set_frame_rate(10)
  tab.press("p")
  expect becomes_true(5s, () => tab.count(css(".guide")) == 1 and tab.is_disabled("Pass"))
  shown = "\"heading\":{tab.value("Direction")},\"power\":{tab.value("Power")},"
  tab.press("p")
  wait(15s)
  expect (tab.stored(:local, save_key) else "").contains(shown)
  expect tab.texts(css("ol b")) == ["2. Gold", "1. Red"] and not latest_report(tab).has("Passed.")
  expect tab.is_visible("Passed.") and tab.texts(css(".up strong")) == ["Red"]
}

test "a trick shot has no Pass, and P doesn't even drop its aim" {
  tab = open_trick("The Neck")
  expect not tab.is_visible("Pass")
  line_up(tab, 1, 90, 40)
  tab.press("p")
  wait(1s)
  tab.click("Shoot")
  expect becomes_true(10s, () => tab.is_visible("Solved!"))
}
