// The rules measure in tiles, and the picture in units of its own.
import ../rules/grid { Cell, side }
import ../rules/puck { center_of }
import ../rules/vector { Vector }

pub const tile_size = 60.0
pub const wall_width = 18.0
pub const floor_size = tile_size * F64(side)
pub const picture_size = floor_size + 2.0 * wall_width

fn units(tiles: F64) -> Text { (tiles * tile_size).to_fixed(1) }

// A point as a path or a list of points takes it.
pub fn point(place: Vector) -> Text { "{units(place.x)} {units(place.y)}" }

pub fn moved_to(place: Vector) -> Text { "translate({point(place)})" }
pub fn moved_to_cell(cell: Cell) -> Text { moved_to(center_of(cell)) }
