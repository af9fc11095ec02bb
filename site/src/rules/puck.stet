import ./grid { Cell, cell_at, column_of, row_of, side }
import ./vector { Vector }

pub const radius = 0.38

pub table Team | label: Str {
  red          | "Red"
  gold         | "Gold"
}

pub fn Team.rival(self) -> Team {
  if self == :red { :gold } else { :red }
}

pub data Puck { key id: Int, team: Team, position: Vector }

// A puck stands on the one tile that's under its center.
pub fn Puck.cell(self) -> Cell {
  claim if 0.0 <= @position.x < F64(side) and 0.0 <= @position.y < F64(side) {
    F64(column_of(result)) <= @position.x < F64(column_of(result) + 1)
      and F64(row_of(result)) <= @position.y < F64(row_of(result) + 1)
  }

  cell_under(@position)
}

pub fn cell_under(point: Vector) -> Cell { cell_at(band_of(point.x), band_of(point.y)) }

// The column that an x is in, or the row that a y is in.
fn band_of(coordinate: F64) -> Int {
  claim 0 <= result < side
  claim if 0.0 <= coordinate < F64(side) { F64(result) <= coordinate < F64(result + 1) }

  whole = coordinate.floor()
  band = whole.to_int_clamped(0, side - 1)
  prove if 0.0 <= coordinate < F64(side) { F64(band) == whole } by { cases band }
  band
}

pub fn center_of(cell: Cell) -> Vector {
  Vector { x: F64(column_of(cell)) + 0.5, y: F64(row_of(cell)) + 0.5 }
}

// Puts a puck in the middle of each of these cells.
pub fn set_out(red: [Cell], gold: [Cell]) -> List<Puck> {
  // No two pucks share an id, so a shot can't strike a rival's along with the player's own.
  claim result.size == red.size + gold.size
  claim every i, puck in result { puck.id == i and (puck.team == :red) == (i < red.size) }

  var pucks = List<Puck>()
  for id, cell in red + gold {
    pucks.push(Puck {
      id,
      team: if id < red.size { :red } else { :gold },
      position: center_of(cell),
    })
  }

  pucks
}
