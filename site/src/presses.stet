// Tells a press that's meant for Shoot or Pass from one that only lands there. A click comes as a
// press ends, so each is judged as it begins.
import ./aim

var is_stray = false

// A tap goes to whatever is beneath the finger as it lifts, and the floor may have scrolled away.
pub fn begin(event: PointerEvent) { @is_stray = aim.fingers.has(event.id) }

// A key's click has no count, and no pointer's press behind it.
pub fn is_meant(click: PointerEvent) -> Bool { click.click_count == 0 or not @is_stray }
