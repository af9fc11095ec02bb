import ./grid { Cell, cell_at, column_of, row_of, side }
import ./vector { Vector }

pub const radius = 0.38

pub table Team | label: Str {
  red          | "Red"
  gold         | "Gold"
}

pub fn Team.rival(self) -> Team {
  if self == :red { :gold } else { :red }
}

pub data Puck { key id: Int, team: Team, position: Vector }

// A puck stands on the one tile that's under its center.
pub fn Puck.cell(self) -> Cell { cell_under(@position) }

pub fn cell_under(point: Vector) -> Cell {
  cell_at(point.x.floor().to_int_clamped(0, side - 1), point.y.floor().to_int_clamped(0, side - 1))
}

pub fn center_of(cell: Cell) -> Vector {
  Vector { x: F64(column_of(cell)) + 0.5, y: F64(row_of(cell)) + 0.5 }
}

// Puts a puck in the middle of each of these cells.
pub fn set_out(red: [Cell], gold: [Cell]) -> List<Puck> {
  var pucks = List<Puck>()
  for id, cell in red + gold {
    pucks.push(Puck {
      id,
      team: if id < red.size { :red } else { :gold },
      position: center_of(cell),
    })
  }

  pucks
}
