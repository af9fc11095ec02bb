// The floors that a game can be played on.
import ./floor { Floor }
import ./game { Game }
import ./grid { Cell, cell_at, cell_count }
import ./puck { Puck, Team, center_of }

pub table Arena | label: Str | blurb: Str {
  well          | "The Well" | "Four plates, with weak seams between them."
}

// Each floor looks the same from both ends, so Gold's pucks are Red's turned halfway round.
pub fn Arena.opening(self, first: Team) -> Game {
  var pucks = List<Puck>()
  for cell in @red_cells() {
    pucks.push(Puck { id: pucks.size, team: :red, position: center_of(cell) })
  }

  for cell in @red_cells() {
    pucks.push(Puck { id: pucks.size, team: :gold, position: center_of(cell_count - 1 - cell) })
  }

  Game(Floor.drawn(@picture()), pucks, first)
}

fn Arena.red_cells(self) -> List<Cell> {
  match self {
    :well => [cell_at(2, 8), cell_at(4, 8), cell_at(6, 8), cell_at(8, 8)]
  }
}

fn Arena.picture(self) -> Str {
  match self {
    :well => well
  }
}

const well = """
  5 5 5 5 5 5 5 5 5 5 5
  5 4 4 4 4 4 4 4 4 4 5
  5 4 4 4 4 3 4 4 4 4 5
  5 4 4 3 3 2 3 3 4 4 5
  5 4 3 3 2 2 2 3 3 4 5
  5 3 2 2 2 . 2 2 2 3 5
  5 4 3 3 2 2 2 3 3 4 5
  5 4 4 3 3 2 3 3 4 4 5
  5 4 4 4 4 3 4 4 4 4 5
  5 4 4 4 4 4 4 4 4 4 5
  5 5 5 5 5 5 5 5 5 5 5
  """
