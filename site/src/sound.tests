import test_tabs { css, open_tab, wait }
import ./helpers { latest_report, open_before_tremor, play_out, strike, wait_after_dialog }

test "a real browser accepts the sounds of a whole shot" with test_tabs {
  set_time_limit(120s)
  tab = open_tab("/")
  tab.set_frame_rate(10)
  tab.click("Trick shots")
  tab.click(css("dialog b", text: "Borrowed Puck"))
  wait_after_dialog()
  strike(tab, 1, 38, 100)
  wait(6s)
  expect tab.is_visible("Solved!") and tab.browser_messages().is_empty()
}

test "a real browser accepts a tremor's rumble" with test_tabs {
  set_time_limit(120s)
  tab = open_before_tremor()
  tab.click("Sound")
  play_out(tab, [(2, 180, 5)])
  expect latest_report(tab).has("A tremor took 4 tiles.") and tab.browser_messages().is_empty()
}
