// Trick shots: positions that Red can win with a single shot.
import ./floor { Floor }
import ./game { Game }
import ./grid { Cell, cell_at }
import ./puck { set_out }

pub table Trick  | label: Str       | hint: Str {
  over_the_edge  | "Over the Edge"  | "Hit Gold hard enough to push it in."
  the_neck       | "The Neck"       | "One tile holds up that whole island."
  getaway        | "Getaway"        | "Leave by the bridge, and take it with you."
  the_fuse       | "The Fuse"       | "Break any 1, and the crack does the rest."
  there_and_back | "There and Back" | "This neck is a 3, so cross it twice."
  borrowed_puck  | "Borrowed Puck"  | "Let Gold cross the bridge for you."
}

pub fn Trick.next(self) -> Trick? { Trick.all.get(Int(self) + 1) }

pub fn Trick.opening(self) -> Game {
  match self {
    :over_the_edge => position(over_the_edge, (8, 10), [(6, 7)])
    :the_neck => position(the_neck, (1, 7), [(3, 3), (5, 2), (7, 3)])
    :getaway => position(getaway, (6, 3), [(4, 2), (8, 2), (8, 4), (4, 4)])
    :the_fuse => position(the_fuse, (7, 10), [(2, 2), (4, 2), (3, 4)])
    :there_and_back => position(there_and_back, (4, 7), [(2, 3), (4, 2), (5, 4), (7, 3)])
    :borrowed_puck => position(borrowed_puck, (4, 10), [(5, 8), (3, 2), (7, 2)])
  }
}

// Each puck is given by its column and its row.
fn position(picture: Str, red: (Int, Int), gold: [(Int, Int)]) -> Game {
  Game(
    Floor.drawn(picture),
    set_out([cell_at(red.0, red.1)], gold.map(((x, y)) => cell_at(x, y))),
    :red,
  )
}

const over_the_edge = """
  5 5 5 5 5 5 5 5 5 5 5
  5 5 4 4 4 4 4 4 4 5 5
  5 4 4 3 3 3 3 3 4 4 5
  5 4 3 3 2 2 2 3 3 4 5
  5 4 3 2 . . . 2 3 4 5
  5 4 3 2 . . . 2 3 4 5
  5 4 3 2 . . . 2 3 4 5
  5 4 3 3 2 2 2 3 3 4 5
  5 4 4 3 3 3 3 3 4 4 5
  5 5 4 4 4 4 4 4 4 5 5
  5 5 5 5 5 5 5 5 5 5 5
  """

const the_neck = """
  5 5 5 5 5 5 5 5 5 5 5
  5 . . . . . . . . . 5
  5 . . 6 6 6 6 6 . . 5
  5 . 6 6 6 6 6 6 6 . 5
  5 . . 6 6 6 6 6 . . 5
  5 . . . . 6 . . . . 5
  5 5 . . . 6 . . . 5 5
  5 5 5 5 5 2 5 5 5 5 5
  5 5 5 5 5 . 5 5 5 5 5
  5 5 5 5 5 5 5 5 5 5 5
  5 5 5 5 5 5 5 5 5 5 5
  """

const getaway = """
  4 4 4 4 4 4 4 4 4 4 4
  4 4 . . . . . . . . 4
  4 . . 6 6 6 6 6 6 6 .
  4 . . 6 6 6 6 6 6 6 .
  4 . . 6 6 6 6 6 6 6 .
  4 . . . 6 6 . . . . .
  4 4 . . 2 2 . . . . .
  4 4 . 2 2 . . . 4 4 4
  4 4 4 4 4 4 4 4 4 4 4
  4 4 4 4 4 4 4 4 4 4 4
  4 4 4 4 4 4 4 4 4 4 4
  """

const the_fuse = """
  5 5 5 5 5 5 5 5 5 5 5
  5 1 1 1 1 1 5 5 5 5 5
  5 1 6 6 6 1 1 1 1 5 5
  5 1 6 6 6 1 5 5 1 5 5
  5 1 6 6 6 1 5 5 1 1 5
  5 1 1 1 1 1 5 5 5 5 5
  5 5 5 5 5 5 5 5 5 5 5
  . . . . . . . . . 5 5
  5 5 5 5 5 5 5 5 5 5 5
  5 5 5 5 5 5 5 5 5 5 5
  5 5 5 5 5 5 5 5 5 5 5
  """

const there_and_back = """
  4 4 4 4 4 4 4 4 4 4 4
  . . . . . . . . . . 4
  . 6 6 6 6 6 6 6 . . 4
  . 6 6 6 6 6 6 6 6 . 4
  . 6 6 6 6 6 6 6 6 . 4
  . . 6 6 6 6 6 . 6 . 4
  . . . . . . . . 6 . 4
  . . 4 4 4 4 4 4 3 4 4
  4 4 4 4 4 4 4 4 . 4 4
  4 4 4 4 4 4 4 4 4 4 4
  4 4 4 4 4 4 4 4 4 4 4
  """

const borrowed_puck = """
  . . . . . . . . . . .
  . . 6 6 6 6 6 6 6 . .
  . . 6 6 6 6 6 6 6 . .
  . . 6 6 6 6 6 6 6 . .
  . . . . 6 6 6 . . . .
  . . . . . 2 . . . . .
  4 . . . . 4 . . . . 4
  4 4 . . 4 4 4 . . 4 4
  4 4 4 4 4 4 4 4 4 4 4
  4 4 4 4 4 4 4 4 4 4 4
  4 4 4 4 4 4 4 4 4 4 4
  """
