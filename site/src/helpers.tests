// Ways for page tests to start a game, take a shot and read the floor.
import test_tabs { BrowserTab, becomes_true, css, open_blank_tab, open_tab, wait }

// Sound needs a real browser, which is far slower than the simulated one, so most tests go without.
pub fn open_page() -> BrowserTab {
  tab = open_tab("/")
  if tab.attribute("Sound", "aria-pressed") == "true" { tab.click("Sound") }
  tab
}

pub fn open_game(
  rival: Str = "A friend",
  floor: Str = "The Well",
  has_tremors: Bool = true,
) -> BrowserTab {
  tab = open_page()
  start_game(tab, rival: rival, floor: floor, has_tremors: has_tremors)
  tab
}

pub fn open_game_on_phone(width: Int, height: Int, has_tremors: Bool = true) -> BrowserTab {
  tab = open_blank_tab()
  tab.add_touch_screen()
  tab.resize(width, height)
  tab.visit("/")
  start_game(tab, has_tremors: has_tremors)
  tab
}

pub fn start_game(
  tab: BrowserTab,
  rival: Str = "A friend",
  floor: Str = "The Well",
  has_tremors: Bool = true,
) {
  for button in ["New game", rival, floor] { tab.click(button) }
  if tab.is_checked("Tremors") != has_tremors { tab.click("Tremors") }
  tab.click("Start")
  wait_after_dialog()
}

// Shoot and Pass take no press for 0.7 seconds after a click has closed a dialog.
pub fn wait_after_dialog() { wait(710ms) }

// What one row of the floor shows, with a dot for each gap.
pub fn row(tab: BrowserTab, number: Int) -> Text {
  var marks = ""
  for column in 0..11 {
    marks.add(tab.texts(css(".tiles [data-cell='{number * 11 + column}']")).first() else ".")
  }

  marks
}

// The column and the row that a puck is drawn on.
pub fn place_of(tab: BrowserTab, id: Int) -> (Int, Int) {
  transform = tab.attribute(css(".puck[data-id='{id}']"), "transform") else ""
  (x, y) = transform.replace("translate(", "").replace(")", "").cut(' ')
  (tile_at(x), tile_at(y else ""))
}

fn tile_at(units: Str) -> Int {
  ((units.to_float() else panic("not a number")) / 60.0).floor().to_int_clamped()
}

// Shoots the player's first, second, third or fourth puck, by the sliders.
pub fn strike(tab: BrowserTab, puck: Int, heading: Int, power: Int) {
  line_up(tab, puck, heading, power)
  tab.click("Shoot")
}

// Takes each shot, and waits for its turn to end.
pub fn play_out(tab: BrowserTab, shots: [(Int, Int, Int)]) {
  for (puck, heading, power) in shots {
    before = tab.count(css("ol li"))
    strike(tab, puck, heading, power)
    expect becomes_true(20s, () => tab.count(css("ol li")) > before)
  }
}

// On The Well, these bring the count down to 1, and nothing falls.
pub const quiet_start = [(1, 180, 5), (1, 0, 5), (4, 180, 5), (4, 0, 5)]

pub fn open_before_tremor(has_tremors: Bool = true) -> BrowserTab {
  tab = open_game(has_tremors: has_tremors)
  tab.set_frame_rate(10)
  play_out(tab, quiet_start)
  tab
}

// What the count says, which is nothing without tremors.
pub fn count_shown(tab: BrowserTab) -> Text { tab.texts(css(".count")).join("") }

pub fn latest_report(tab: BrowserTab) -> List<Text> { tab.texts(css("ol li:first-child > *")) }

pub fn line_up(tab: BrowserTab, puck: Int, heading: Int, power: Int) {
  tab.click("Puck {puck}")
  tab.type("Direction", "{heading}")
  tab.type("Power", "{power}")
}

pub fn open_trick(name: Str) -> BrowserTab {
  tab = open_page()
  tab.click("Trick shots")
  tab.click(css("dialog b", text: name))
  wait_after_dialog()
  tab
}
