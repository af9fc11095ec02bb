// Why a duel with tremors is over within 80 shots. Every five shots bring a lost puck or a tremor.
// Only six pucks can be lost without an end, and each tremor takes the hole a step further from the
// middle, until the tenth takes the corners.
part of game

pub spec fn steps_from_middle(cell: Cell) -> Int {
  (column_of(cell) - 5).abs() + (row_of(cell) - 5).abs()
}

pub spec fn Game.has_hole_out_to(self, reach: Int) -> Bool {
  every cell: Cell { steps_from_middle(cell) > reach or not @floor.has_tile(cell) }
}

// Whether the tremors and the pucks that are left can't make a game last more than this many shots.
pub spec fn Game.ends_within(self, shots: Int) -> Bool {
  @countdown is some(count) and any reach in 0..=9 {
    @has_hole_out_to(reach) and count + 5 * (9 - reach) + 5 * (@pucks.size - 2) <= shots
  }
}

pub proof fn the_end_comes_closer(game: Game, move: Move, next: Game, shots: Int) {
  require game.ends_within(shots) and identical(game.after(move), some(next))
  claim shots >= 1
  claim next.outcome() is not none or (shots >= 2 and next.ends_within(shots - 1))

  // A turn that costs a puck is a step closer anyway, so only a tremor that costs none matters
  // here.
  is_tremor = game.countdown == 1 and next.pucks.size == game.pucks.size
  prove every reach in 0..=9 {
    if game.has_hole_out_to(reach) {
      next.has_hole_out_to(reach) and (not is_tremor or next.has_hole_out_to(reach + 1))
    }
  } by {
    if is_tremor { a_tremor_widens_the_hole(game, next, reach) }
  }

  prove if next.outcome() is none { next.pucks.size >= 2 and not next.has_hole_out_to(10) }
}

proof fn a_tremor_widens_the_hole(game: Game, next: Game, reach: Int) {
  require game.countdown == 1 and reach >= 0 and game.has_hole_out_to(reach)
  require every cell: Cell {
    if next.floor.has_tile(cell) { game.floor.has_tile(cell) and not game.marked().has(cell) }
  }

  claim next.has_hole_out_to(reach + 1)

  prove every cell: Cell {
    if steps_from_middle(cell) > 0 {
      share_edge(cell, toward_middle(cell))
        and steps_from_middle(toward_middle(cell)) == steps_from_middle(cell) - 1
    }
  }
}

spec fn toward_middle(cell: Cell) -> Cell {
  if column_of(cell) < 5 { return cell + 1 }
  if column_of(cell) > 5 { return cell - 1 }
  if row_of(cell) < 5 { cell + side } else { cell - side }
}
