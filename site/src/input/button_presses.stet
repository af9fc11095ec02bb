// Follows a press on Shoot or Pass. One that only lands there, as the second half of a double click
// may, is a stray and does nothing. A click comes as a press ends, so each is judged as it begins.
import ../aim
import ../session
import ./double_click { Input }
import ./floor_presses
import ./focus

var dialog_closed_by = Input.nothing

// This is about the latest press, wherever in the page it began.
var is_stray = false

// A dialog doesn't say what closed it, but that has to be what the player did last.
pub fn note_dialog_closed() { @dialog_closed_by = double_click.latest_input }

pub fn judge(press: PointerEvent) {
  // A tap goes to whatever is beneath the finger as it lifts, and the floor may have scrolled away.
  @is_stray = floor_presses.fingers.has(press.id)
    or not session.is_players_turn
    or double_click.is_second_half(press, @dialog_closed_by)
}

// A press that does nothing doesn't take the focus either.
pub fn deny_focus_if_stray(mouse_down: PointerEvent) {
  if not is_meant(mouse_down) { mouse_down.prevent_default() }
}

pub fn shoot(click: PointerEvent) {
  if not is_meant(click) { return }
  focus.give_to_floor()
  aim.shoot()
}

pub fn pass(click: PointerEvent) {
  if not is_meant(click) { return }
  focus.give_to_floor()
  aim.pass()
}

// A key's click has no count, and no pointer's press behind it.
fn is_meant(click: PointerEvent) -> Bool { click.click_count == 0 or not @is_stray }
