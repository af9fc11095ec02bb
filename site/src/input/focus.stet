// Keeps the keyboard's focus on the floor, where most of the keys need it.
import page
import ./double_click

// This is about the latest press. A finger's mousedown only comes once it has lifted, which is too
// late to tell.
var follows_a_click = false

// A turn disables the controls, and a new game removes the button that began it. If one of those
// had the focus, it would be left nowhere.
pub fn give_to_floor() { Window.focus("board") }

pub fn note_press(press: PointerEvent) {
  @follows_a_click = double_click.is_second_half(press, double_click.latest_input)
}

// If the first half of a double click gave the floor the focus, the second mustn't take it away. A
// quick press on a control is left alone, unless the browser counts it as a second click.
pub fn keep_on_floor(mouse_down: PointerEvent) {
  if not @follows_a_click or not page.exists("#board:focus") { return }
  if mouse_down.click_count > 1 or not page.exists("button:enabled:hover, input:enabled:hover") {
    mouse_down.prevent_default()
  }
}
