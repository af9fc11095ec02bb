// The lemmas which show that one collapse leaves nothing more to fall.
part of floor

proof fn crumbling_stops(floor: Floor, left: Floor) {
  require every cell: Cell {
    left.tiles[cell] == if floor.cracks_at(cell) { none } else { floor.tiles[cell] }
  }

  claim left.has_stopped_crumbling()

  sources_have_paths(floor.broken(), floor.brittle())
  prove every cell: Cell {
    every other: Cell {
      if floor.cracks_at(other) and share_edge(cell, other) and floor.tiles[cell] == brittle {
        floor.cracks_at(cell)
      }
    }
  } by {
    path_goes_on(other, cell, floor.broken(), floor.brittle())
  }
}

proof fn dropping_islands_settles(floor: Floor, left: Floor) {
  require every cell: Cell {
    left.tiles[cell] == if floor.holds_up(cell) { floor.tiles[cell] } else { none }
  }

  require floor.has_stopped_crumbling()
  claim left.is_settled()

  // No tile that stays was beside an island, so the drop makes no new rim.
  prove every cell: Cell {
    every other: Cell {
      if floor.holds_up(cell) and share_edge(cell, other) and floor.has_tile(other) {
        floor.holds_up(other)
      }
    }
  } by {
    path_goes_on(cell, other, floor.anchors(), floor.standing())
  }

  prove every cell: Cell {
    if floor.holds_up(cell) { left.holds_up(cell) }
  } by {
    path_survives(cell, floor.anchors(), floor.standing(), left.anchors(), left.standing())
  }
}
