import ./floor { Floor, Strength }
import ./grid { cell_at, cell_count }
import ./puck { Puck, center_of }

// A floor of fives, with these rows drawn over its top left corner.
pub fn patched(rows: [Str]) -> Floor {
  var floor = Floor { tiles: List.filled(cell_count, some(Strength(5))) }
  for row, line in rows {
    for column, mark in line.bytes {
      floor.tiles[cell_at(column, row)] = mark.to_digit(10).map(digit => Strength(digit))
    }
  }

  floor
}

// A puck in the middle of a tile. Even ids are red, and odd ones are gold.
pub fn puck_at(id: Int, column: Int, row: Int) -> Puck {
  Puck {
    id,
    team: if id % 2 == 0 { :red } else { :gold },
    position: center_of(cell_at(column, row)),
  }
}
