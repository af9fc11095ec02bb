import ./floor { Floor }
import ./grid { cell_at, cell_count, side }
import ./puck { Puck, center_of }

// A puck in the middle of a tile. Even ids are red, and odd ones are gold.
pub fn puck_at(id: Int, column: Int, row: Int) -> Puck {
  Puck {
    id,
    team: if id % 2 == 0 { :red } else { :gold },
    position: center_of(cell_at(column, row)),
  }
}

// The rules as a person would apply them, sweeping the floor until nothing changes.
pub fn collapsed_slowly(start: Floor) -> Floor {
  var tiles = start.tiles
  for _ in 0..cell_count {
    for cell in 0..cell_count {
      is_on_rim = beside(cell).any(other => tiles[other] is none)
      if tiles[cell] == 0 or (tiles[cell] == 1 and is_on_rim) { tiles[cell] = none }
    }
  }

  var is_held = List.filled(cell_count, false)
  for _ in 0..cell_count {
    for cell in 0..cell_count {
      has_support = beside(cell).size < 4 or beside(cell).any(other => is_held[other])
      is_held[cell] = tiles[cell] is not none and has_support
    }
  }

  Floor {
    tiles: List.filled_by(cell_count, cell => if is_held[cell] { tiles[cell] } else { none }),
  }
}

pub fn beside(cell: Int) -> List<Int> {
  (x, y) = (cell % side, cell / side)
  [(x - 1, y), (x + 1, y), (x, y - 1), (x, y + 1)]
    .filter(((a, b)) => 0 <= a < side and 0 <= b < side)
    .map(((a, b)) => b * side + a)
}
