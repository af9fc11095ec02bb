// The rules measure in tiles, and the picture in units of its own.
import browser
import ../input/pull { Frame }
import ../rules/grid { Cell, side }
import ../rules/puck { center_of }
import ../rules/vector { Vector }

pub const tile_size = 60.0
pub const wall_width = 18.0
pub const floor_size = tile_size * F64(side)
pub const picture_size = floor_size + 2.0 * wall_width

// Where the pointer is on the floor, at whatever size the picture is drawn.
pub fn place_of(event: PointerEvent) -> Vector {
  in_units = Vector { x: event.x, y: event.y } * (picture_size / event.width)
  (in_units - Vector { x: wall_width, y: wall_width }) / tile_size
}

// A page that's zoomed by a pinch scrolls by its visual viewport, which the event leaves out.
pub fn frame_of(event: PointerEvent) -> Frame {
  viewport = window.visual_viewport else panic("a page that's showing has a viewport")
  Frame {
    corner: Vector {
      x: event.client_x - event.x - viewport.offset_left,
      y: event.client_y - event.y - viewport.offset_top,
    },
    width: event.width,
    window_height: viewport.height,
  }
}

fn units(tiles: F64) -> Text { (tiles * tile_size).to_fixed(1) }

// A point as a path or a list of points takes it.
pub fn point(place: Vector) -> Text { "{units(place.x)} {units(place.y)}" }

pub fn moved_to(place: Vector) -> Text { "translate({point(place)})" }
pub fn moved_to_cell(cell: Cell) -> Text { moved_to(center_of(cell)) }
