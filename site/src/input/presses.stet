// Tells a press that's meant for Shoot or Pass from one that only lands there, as the second half
// of a double click may. A click comes as a press ends, so each is judged as it begins.
import page
import ../session
import ./floor_presses

// This is in milliseconds, as an event's time is.
const double_click_time = 700.0

// When the latest press ended, unless a key has been pressed since.
var released_at: F64? = none

// When a click or a tap closed the latest dialog. It's none if a key did.
var dialog_closed_at: F64? = none

// These are about the latest press.
var follows_a_click = false
var is_stray = false

pub fn begin(press: PointerEvent) {
  @follows_a_click = is_soon_after(press, @released_at)

  // A tap goes to whatever is beneath the finger as it lifts, and the floor may have scrolled away.
  @is_stray = floor_presses.fingers.has(press.id)
    or not session.is_players_turn
    or is_soon_after(press, @dialog_closed_at)
}

pub fn end(release: PointerEvent) { @released_at = release.time_stamp }

// A handler around a dialog doesn't hear its keys.
task notice_keys {
  loop {
    if await Window.wait_for_input(false) { @released_at = none }
  }
}

pub fn note_dialog_closed() { @dialog_closed_at = @released_at }

// A key's click has no count, and no pointer's press behind it.
pub fn is_meant(click: PointerEvent) -> Bool { click.click_count == 0 or not @is_stray }

// If the first half of a double click gave the floor the focus, the second mustn't take it away. A
// quick press on a control is left alone, unless the browser counts it as a second click.
pub fn keep_floors_focus(mouse_down: PointerEvent) {
  if not @follows_a_click or not page.exists("#board:focus") { return }
  if mouse_down.click_count > 1 or not page.exists("button:enabled:hover, input:enabled:hover") {
    mouse_down.prevent_default()
  }
}

fn is_soon_after(press: PointerEvent, time: F64?) -> Bool {
  time is some(earlier) and press.time_stamp - earlier <= double_click_time
}
