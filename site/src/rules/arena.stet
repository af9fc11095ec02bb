// The floors that a game can be played on.
import ./floor { Floor }
import ./game { Game, full_countdown }
import ./grid { Cell, cell_at, cell_count }
import ./puck { Team, set_out }

pub table Arena | label: Str   | blurb: Str {
  well          | "The Well"   | "Thin in the middle, and thinner with every shot."
  lace          | "Lace"       | "Stout stones, tied together by threads."
  rafts         | "Rafts"      | "Short and wild. Each raft hangs by a few tiles."
  flagstones    | "Flagstones" | "A thick floor, for a patient game."
}

// These are read as the program is built, so that a proof can see where each one's hole is.
const floors: List<Floor> = Arena.all.map(arena => Floor.drawn(arena.picture()))

// Each floor looks the same from both ends, so Gold's pucks are Red's turned halfway round.
pub fn Arena.opening(self, first: Team, has_tremors: Bool = false) -> Game {
  claim result.countdown == if has_tremors { 5 } else { none }
  claim result.pucks.size <= 8 and not result.floor.has_tile(cell_at(5, 5))

  pucks = set_out(@red_cells(), @red_cells().map(cell => cell_count - 1 - cell))
  Game(floors[Int(self)], pucks, first, countdown: if has_tremors { full_countdown } else { none })
}

fn Arena.red_cells(self) -> List<Cell> {
  match self {
    :rafts => [cell_at(2, 7), cell_at(3, 8), cell_at(7, 8), cell_at(8, 7)]
    else => [cell_at(2, 8), cell_at(4, 8), cell_at(6, 8), cell_at(8, 8)]
  }
}

fn Arena.picture(self) -> Str {
  match self {
    :well => well
    :lace => lace
    :rafts => rafts
    :flagstones => flagstones
  }
}

const well = """
  5 4 4 4 3 3 3 4 4 4 5
  4 3 3 3 3 2 3 3 3 3 4
  4 3 3 3 2 2 2 3 3 3 4
  3 3 2 2 2 2 2 2 2 3 3
  3 2 2 2 2 2 2 2 2 2 3
  3 2 2 2 2 . 2 2 2 2 3
  3 2 2 2 2 2 2 2 2 2 3
  3 3 2 2 2 2 2 2 2 3 3
  4 3 3 3 2 2 2 3 3 3 4
  4 3 3 3 3 2 3 3 3 3 4
  5 4 4 4 3 3 3 4 4 4 5
  """

const lace = """
  3 3 3 3 3 3 3 3 3 3 3
  3 1 2 1 3 1 3 1 2 1 3
  3 2 5 5 2 5 2 5 5 2 3
  3 1 5 5 1 5 1 5 5 1 3
  3 2 1 2 2 2 2 2 1 2 3
  3 1 5 5 2 . 2 5 5 1 3
  3 2 1 2 2 2 2 2 1 2 3
  3 1 5 5 1 5 1 5 5 1 3
  3 2 5 5 2 5 2 5 5 2 3
  3 1 2 1 3 1 3 1 2 1 3
  3 3 3 3 3 3 3 3 3 3 3
  """

const rafts = """
  4 4 4 4 4 4 4 4 4 4 4
  4 1 1 1 1 4 1 1 1 1 4
  4 1 6 6 6 1 6 6 6 1 4
  4 1 6 6 6 1 6 6 6 1 4
  4 1 6 6 6 2 6 6 6 1 4
  4 4 1 1 2 . 2 1 1 4 4
  4 1 6 6 6 2 6 6 6 1 4
  4 1 6 6 6 1 6 6 6 1 4
  4 1 6 6 6 1 6 6 6 1 4
  4 1 1 1 1 4 1 1 1 1 4
  4 4 4 4 4 4 4 4 4 4 4
  """

const flagstones = """
  5 5 5 5 5 5 5 5 5 5 5
  5 4 4 4 4 4 4 4 4 4 5
  5 4 4 4 4 3 4 4 4 4 5
  5 4 4 3 3 2 3 3 4 4 5
  5 4 3 3 2 2 2 3 3 4 5
  5 3 2 2 2 . 2 2 2 3 5
  5 4 3 3 2 2 2 3 3 4 5
  5 4 4 3 3 2 3 3 4 4 5
  5 4 4 4 4 3 4 4 4 4 5
  5 4 4 4 4 4 4 4 4 4 5
  5 5 5 5 5 5 5 5 5 5 5
  """
