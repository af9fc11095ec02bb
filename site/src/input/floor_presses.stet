// Follows a press on the floor from start to end. It picks a puck, pulls it back, and shoots as
// it's released, unless something has called the pull off.
import browser
import ../aim
import ../board/scale { picture_size, tile_size, wall_width }
import ../rules/vector { Vector }
import ../session
import ./pull { Pull }

const main_button = 0
const right_button = 2

// Where the floor is in the window, in pixels. The window's height is part of that, since a change
// in it can move the whole page on the screen.
data Frame { corner: Vector, width: F64, window_height: F64 }

// A pull, with the pointer that's making it, and where the floor was as it began.
data Hold { pull: Pull, pointer: Int, is_mouse: Bool, frame: Frame }

var hold: Hold? = none
pub live pull = @hold?.pull

// The fingers that are on the floor, whoever's turn it was when they landed.
pub var fingers = Set<Int>()

live is_floor_held = @hold is not none or not @fingers.is_empty()

pub fn press(event: PointerEvent) {
  if event.button == right_button { call_off_pull() }
  if event.button != main_button { return }

  // Two fingers are a pinch, and no pull can begin until every finger has lifted.
  was_held = @is_floor_held
  if event.touch { @fingers.add(event.id) }
  if @fingers.size > 1 { call_off_pull() }
  if was_held or not session.is_players_turn { return }

  place = place_on_floor(event)
  aim.pick_near(place)
  @hold = aim.puck.map(picked => Hold {
    pull: Pull(picked, place),
    pointer: event.id,
    is_mouse: not event.touch and not event.pen,
    frame: frame_of(event),
  })
}

// If the floor has moved since the press, the pointer would seem to have, so the pull is called
// off.
pub fn drag(event: PointerEvent) {
  if @hold is some(hold) and not hold.frame.matches(frame_of(event)) { call_off_pull() }
  if edit @hold is some(hold) and hold.pointer == event.id {
    hold.pull.move_to(place_on_floor(event))
  }
}

pub fn release(event: PointerEvent) {
  @fingers.swap_remove(event.id)
  if @hold?.pointer != event.id { return }
  if @pull?.shot() is none { call_off_pull() } else { aim.shoot() }
}

pub fn interrupt(event: PointerEvent) {
  @fingers.swap_remove(event.id)
  call_off_pull()
}

// A mouse that's pulling sends no second press for its right button, only this. A finger or a pen
// sends it just by resting, and its pull goes on.
pub fn hear_call_for_menu(event: PointerEvent) {
  if @is_floor_held or event.touch { event.prevent_default() }
  if @hold is some(hold) and hold.is_mouse { call_off_pull() }
}

// A button or a finger that's released in another window is never reported.
task call_off_on_blur {
  loop {
    await Window.wait_for(["blur"])
    call_off_pull()
    @fingers.clear()
  }
}

pub fn call_off_pull() { @hold = none }

// This is in tiles, at whatever size the picture is drawn.
fn place_on_floor(event: PointerEvent) -> Vector {
  in_units = Vector { x: event.x, y: event.y } * (picture_size / event.width)
  (in_units - Vector { x: wall_width, y: wall_width }) / tile_size
}

// A page that's zoomed by a pinch scrolls by its visual viewport, which the event leaves out.
fn frame_of(event: PointerEvent) -> Frame {
  viewport = window.visual_viewport else panic("a page that's showing has a viewport")
  Frame {
    corner: Vector {
      x: event.client_x - event.x - viewport.offset_left,
      y: event.client_y - event.y - viewport.offset_top,
    },
    width: event.width,
    window_height: viewport.height,
  }
}

// The corner is found by a subtraction, so it can be off by a rounding error.
fn Frame.matches(self, other: Frame) -> Bool {
  (@corner - other.corner).length() < 0.01
    and @width == other.width
    and @window_height == other.window_height
}
