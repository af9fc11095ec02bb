// How far a shape reaches over the floor. Each file that draws one works out its cover from the
// sizes that it draws with, so a shape that's resized takes its cover along.
import ../rules/grid { Cell }
import ../rules/puck { center_of }
import ../rules/vector { Vector }
import ./scale { tile_size }

// This is the size of a digit in the font of tiles.css, with a little to spare.
const number_half_size = Vector { x: 9.0, y: 10.0 }

// A circle that holds a shape. Its center is in tiles, and its radius in the picture's units.
pub type Cover { center: Vector, radius: F64 }

// The radius is rounded up to half a unit.
pub fn Cover.new(center: Vector, reach: F64) -> Cover {
  Cover { center, radius: (reach * 2.0).ceil() / 2.0 }
}

pub fn Cover.reaches_number(self, cell: Cell) -> Bool {
  offset = (center_of(cell) - @center) * tile_size
  gap = Vector {
    x: max(offset.x.abs() - number_half_size.x, 0.0),
    y: max(offset.y.abs() - number_half_size.y, 0.0),
  }

  gap.length() < @radius
}
