import ./grid { cell_at }
import ./puck { Puck, center_of }

// A puck in the middle of a tile. Even ids are red, and odd ones are gold.
pub fn puck_at(id: Int, column: Int, row: Int) -> Puck {
  Puck {
    id,
    team: if id % 2 == 0 { :red } else { :gold },
    position: center_of(cell_at(column, row)),
  }
}
