// The square grid that the floor is laid on. Its cells are numbered in reading order.

pub const side = 11
pub const cell_count = side * side

pub type Cell = Int where 0 <= it < cell_count

pub fn cell_at(column: Int, row: Int) -> Cell {
  claim if 0 <= column < side { column_of(result) == column and row_of(result) == row }

  row * side + column
}

pub fn column_of(cell: Cell) -> Int { cell % side }
pub fn row_of(cell: Cell) -> Int { cell / side }

pub fn touches_wall(cell: Cell) -> Bool {
  claim result == (neighbors(cell).size < 4)

  column_of(cell) == 0
    or column_of(cell) == side - 1
    or row_of(cell) == 0
    or row_of(cell) == side - 1
}

// Cells that meet only at a corner don't share an edge.
pub spec fn share_edge(a: Cell, b: Cell) -> Bool {
  (column_of(a) - column_of(b)).abs() + (row_of(a) - row_of(b)).abs() == 1
}

// Whether two cells are the same, or meet at an edge or a corner.
pub fn are_touching(a: Cell, b: Cell) -> Bool {
  (column_of(a) - column_of(b)).abs() <= 1 and (row_of(a) - row_of(b)).abs() <= 1
}

pub fn neighbors(cell: Cell) -> List<Cell> {
  claim every other: Cell { result.has(other) == share_edge(cell, other) }

  var found = List<Cell>()
  if row_of(cell) > 0 { found.push(cell - side) }
  if column_of(cell) > 0 { found.push(cell - 1) }
  if column_of(cell) < side - 1 { found.push(cell + 1) }
  if row_of(cell) < side - 1 { found.push(cell + side) }
  found
}

expect neighbors(0) == [1, 11]
expect neighbors(21) == [10, 20, 32]
expect neighbors(60) == [49, 59, 61, 71]
