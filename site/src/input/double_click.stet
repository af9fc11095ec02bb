// Tells when a press may be the second half of a double click or a double tap.

// A second press that begins later than this is a click of its own.
pub const time_limit = 700ms

// A click's time is in milliseconds, as an event's is. A tap counts as a click.
pub type Input = nothing | key | click(ended_at: F64)

// What the player did last, anywhere in the page.
pub var latest_input = Input.nothing

pub fn note_release(release: PointerEvent) { @latest_input = :click(release.time_stamp) }

// This is a task, since a handler around a dialog doesn't hear its keys.
task note_keys {
  loop {
    is_key = await Window.wait_for_input(false)
    if is_key { @latest_input = :key }
  }
}

pub fn is_second_half(press: PointerEvent, first: Input) -> Bool {
  first is :click(ended_at) and press.time_stamp - ended_at <= F64(time_limit.ms())
}
