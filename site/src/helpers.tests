// Ways for page tests to start a game, take a shot and read the floor.
import test_tabs { BoundingBox, BrowserTab, becomes_true, css, open_blank_tab, open_tab, wait }
import ./rules/vector { Vector }

pub const board = css("#board")

// Players' games are kept under this key, so the tests don't take it from the code.
pub const save_key = "the-hole-keeps-growing"

// Sound needs a real browser, which is far slower than the simulated one, so most tests go without.
pub fn open_page() -> BrowserTab {
  tab = open_tab("/")
  if tab.attribute("Sound", "aria-pressed") == "true" { tab.click("Sound") }
  tab
}

pub fn open_game(
  rival: Str = "A friend",
  floor: Str = "The Well",
  has_tremors: Bool = true,
) -> BrowserTab {
  tab = open_page()
  start_game(tab, rival: rival, floor: floor, has_tremors: has_tremors)
  tab
}

// A game in a window of any size that has a touch screen. The mouse works there too.
pub fn open_touch_game(width: Int, height: Int, has_tremors: Bool = true) -> BrowserTab {
  tab = open_blank_tab()
  tab.add_touch_screen()
  tab.resize(width, height)
  tab.visit("/")
  start_game(tab, has_tremors: has_tremors)
  tab
}

pub fn start_game(
  tab: BrowserTab,
  rival: Str = "A friend",
  floor: Str = "The Well",
  has_tremors: Bool = true,
) {
  for button in ["New game", rival, floor] { tab.click(button) }
  if tab.is_checked("Tremors") != has_tremors { tab.click("Tremors") }
  tab.click("Start")
  wait_after_dialog()
}

// Shoot and Pass take no press for 0.7 seconds after a click has closed a dialog.
pub fn wait_after_dialog() { wait(710ms) }

// What one row of the floor shows, with a dot for each gap.
pub fn row(tab: BrowserTab, number: Int) -> Text {
  var marks = ""
  for column in 0..11 {
    marks.add(tab.texts(css(".tiles [data-cell='{number * 11 + column}']")).first() else ".")
  }

  marks
}

// The rows of a duel's floor, and then just where each puck is drawn.
pub fn position_shown(tab: BrowserTab) -> List<Text> {
  var lines = List.filled_by(11, number => row(tab, number))
  for id in 0..8 {
    puck = ".puck[data-id='{id}']"
    if tab.count(css(puck)) == 0 { continue }
    expect tab.attribute(css(puck), "data-team") == if id < 4 { "red" } else { "gold" }
    place = tab.attribute(css(puck), "transform") else panic("a puck has no place")
    is_standing = tab.count(css("#board > {puck} text")) == 1
    lines.push("{if is_standing { "Puck" } else { "Falling puck" }} {id}: {place}")
  }

  lines
}

// The column and the row that a puck is drawn on.
pub fn tile_of(tab: BrowserTab, id: Int) -> (Int, Int) {
  transform = tab.attribute(css(".puck[data-id='{id}']"), "transform") else ""
  (x, y) = transform.replace("translate(", "").replace(")", "").cut(' ')
  (tile_at(x), tile_at(y else ""))
}

fn tile_at(units: Str) -> Int {
  ((units.to_float() else panic("not a number")) / 60.0).floor().to_int_clamped()
}

// Shoots the player's first, second, third or fourth puck, by the sliders.
pub fn strike(tab: BrowserTab, puck: Int, heading: Int, power: Int) {
  line_up(tab, puck, heading, power)
  tab.click("Shoot")
}

// Takes each shot, and waits for its turn to end.
pub fn play_out(tab: BrowserTab, shots: [(Int, Int, Int)]) {
  for (puck, heading, power) in shots {
    before = tab.count(css("ol li"))
    strike(tab, puck, heading, power)
    expect becomes_true(20s, () => tab.count(css("ol li")) > before)
  }
}

// On The Well, these bring the count down to 1, and nothing falls.
pub const quiet_start = [(1, 180, 5), (1, 0, 5), (4, 180, 5), (4, 0, 5)]

pub fn open_before_tremor(has_tremors: Bool = true) -> BrowserTab {
  tab = open_game(has_tremors: has_tremors)
  tab.set_frame_rate(10)
  play_out(tab, quiet_start)
  tab
}

// What the count says, which is nothing without tremors.
pub fn count_shown(tab: BrowserTab) -> Text { tab.texts(css(".count")).join("") }

pub fn latest_report(tab: BrowserTab) -> List<Text> { tab.texts(css("ol li:first-child > *")) }

pub fn line_up(tab: BrowserTab, puck: Int, heading: Int, power: Int) {
  tab.click("Puck {puck}")
  tab.type("Direction", "{heading}")
  tab.type("Power", "{power}")
}

pub fn open_trick(name: Str) -> BrowserTab {
  tab = open_page()
  tab.click("Trick shots")
  tab.click(css("dialog b", text: name))
  wait_after_dialog()
  tab
}

// In pixels from the window's corner.
pub fn middle_of(box: BoundingBox) -> Vector {
  Vector { x: box.x + box.width / 2.0, y: box.y + box.height / 2.0 }
}

pub type Hand = mouse | finger

// Presses the floor at a place that's given in tiles, and stays down.
pub fn Hand.press(self, tab: BrowserTab, x: F64, y: F64) {
  @put_down(tab, board, x * 60.0, y * 60.0)
}

pub fn Hand.move_to(self, tab: BrowserTab, x: F64, y: F64) {
  match self {
    :mouse => tab.point_at(board, x * 60.0, y * 60.0)
    :finger => tab.finger_move(board, x * 60.0, y * 60.0)
  }
}

pub fn Hand.lift(self, tab: BrowserTab) {
  if self == :finger { tab.finger_up() } else { tab.pointer_up() }
}

// Presses whatever is at that pixel of the window, even if it's disabled, and lifts after a time.
pub fn Hand.hold(self, tab: BrowserTab, spot: Vector, time: Duration = 0s) {
  box = tab.bounding_box(css("html"))
  @put_down(tab, css("html"), spot.x - box.x, spot.y - box.y)
  wait(time)
  @lift(tab)
}

fn Hand.put_down(self, tab: BrowserTab, target: Str, x: F64, y: F64) {
  if self == :finger { return tab.finger_down(target, x, y) }
  tab.point_at(target, x, y)
  tab.pointer_down()
}

pub fn open_game_for(hand: Hand) -> BrowserTab {
  if hand == :mouse { open_game() } else { open_touch_game(1280, 800) }
}

// The puck that's picked, the direction and the power, and during a pull, what its band says.
pub fn aim_shown(tab: BrowserTab) -> List<Text> {
  [tab.name_of(css(".segmented [aria-pressed=true]"))]
    + tab.texts(css(".figure"))
    + tab.texts(css(".sling"))
}

// Ends a finger's pull a tile and a half below where it began, with Red's first puck picked.
pub fn expect_pull_shoots(tab: BrowserTab, x: F64, y: F64) {
  Hand.finger.move_to(tab, x, y + 1.5)
  expect tab.count(css(".sling .band")) == 1 and tab.texts(css(".figure")) == ["0°", "43%"]
  tab.set_frame_rate(10)
  tab.finger_up()
  wait(4s)
  expect tab.texts(css("ol li > *")) == ["1. Red", "The floor held."]
  expect row(tab, 5) == "32122.22223"
}

pub fn expect_red_still_to_shoot(tab: BrowserTab) {
  expect tab.texts(css("[role=status]")) == ["Red to shoot. Pull a puck back, and let go."]
  expect tab.count(css("ol li")) == 0 and tab.count(css(".puck[data-team=red]")) == 4
}
