// The game between shots: whose turn it is, what a move and its tremor do, and who has won.
import ./floor { Fall, Floor }
import ./grid { Cell, cell_count, column_of, row_of, share_edge, side, touches_wall }
import ./puck { Puck, Team }
import ./slide { Shot, Slide, are_apart }

part proofs/ending
part proofs/game

// What a player does with a turn. Either kind counts as that turn's shot.
pub type Move = shot(Shot) | pass

pub type Outcome = won(Team) | draw

pub const full_countdown = 5

// How many more shots bring a tremor, if none of them costs a puck.
pub type Countdown = Int where 1 <= it <= full_countdown

// A game without tremors has no countdown.
pub type Game {
  pub readonly floor: Floor,
  pub readonly pucks: List<Puck>,
  pub readonly turn: Team,
  pub readonly countdown: Countdown?,
}
  // Between shots, nothing is left hanging: every tile has a path to the wall, and every puck has a
  // tile.
  claim @floor.is_settled()
  claim every puck in @pucks { @floor.has_tile(puck.cell()) }

// Lets the floor collapse, and keeps the pucks that still have a tile.
pub fn Game.new(floor: Floor, pucks: [Puck], turn: Team, countdown: Countdown? = none) -> Game {
  claim result.floor == floor.collapsed() and result.turn == turn and result.countdown == countdown
  claim identical(result.pucks, pucks.filter(puck => result.floor.has_tile(puck.cell())))

  left = floor.collapsed()
  Game { floor: left, pucks: pucks.filter(puck => left.has_tile(puck.cell())), turn, countdown }
}

pub fn Game.count(self, team: Team) -> Int { @pucks.count(puck => puck.team == team) }

pub fn Game.outcome(self) -> Outcome? {
  claim (result == :draw) == @pucks.is_empty()
  claim every team: Team {
    (result == :won(team)) == (@pucks.size > 0 and every puck in @pucks { puck.team == team })
  }

  match (@count(:red) > 0, @count(:gold) > 0) {
    (true, true) => none
    (true, false) => :won(:red)
    (false, true) => :won(:gold)
    (false, false) => :draw
  }
}

pub fn Game.allows(self, shot: Shot) -> Bool {
  @outcome() is none and @pucks.any(puck => puck.id == shot.puck and puck.team == @turn)
}

// A shot at the moment that it's struck.
pub fn Game.slide(self, shot: Shot) -> Slide {
  claim result.floor == @floor and identical(result.pucks, @pucks) and result.crossings.is_empty()
  claim every i, puck in @pucks { puck.id == shot.puck or result.velocities[i].is_zero() }

  Slide(@floor, @pucks, shot)
}

// Whether the next move brings a tremor, unless it costs a puck.
fn Game.is_tremor_due(self) -> Bool { @countdown == 1 }

// The tiles that the next shot's tremor would take.
pub fn Game.marked(self) -> List<Cell> {
  claim every cell: Cell {
    result.has(cell)
      == (@countdown == 1
        and @floor.has_tile(cell)
        and any other: Cell { share_edge(cell, other) and not @floor.has_tile(other) })
  }

  var marked = List<Cell>()
  if not @is_tremor_due() { return marked }
  for cell in 0..cell_count {
    if @floor.has_tile(cell) and @floor.is_on_rim(cell) { marked.push(cell) }
  }

  marked
}

// The stages of a move, which give both the next game and the tiles that fall on the way.
pub type Aftermath {
  // The floor as the pucks stop, before anything falls. A pass has none.
  worn: Floor?,
  // The game once that has collapsed, with its count untouched.
  settled: Game,
  // The floor as a tremor then breaks it, if one comes.
  shaken: Floor? = none,
  next_countdown: Countdown? = none,
}
  // A tremor brings no tile back.
  claim if @shaken is some(floor) {
    every cell: Cell { @settled.floor.has_tile(cell) or not floor.has_tile(cell) }
  }

// Plays a move out, or gives none if it isn't allowed. This alone decides whether a tremor comes.
pub fn Game.aftermath(self, move: Move) -> Aftermath? {
  (worn, settled) = try @settle(move)
  countdown = @countdown else return Aftermath { worn, settled }
  if settled.pucks.size < @pucks.size {
    Aftermath { worn, settled, next_countdown: full_countdown }
  } else if @is_tremor_due() {
    shaken = settled.floor.shaken(@marked())
    Aftermath { worn, settled, shaken, next_countdown: full_countdown }
  } else {
    Aftermath { worn, settled, next_countdown: countdown - 1 }
  }
}

// An aftermath's `worn` and `settled`.
fn Game.settle(self, move: Move) -> (Floor?, Game)? {
  if @outcome() is not none { return none }
  :shot(shot) = move else return (none, Game { ..copy self, turn: @turn.rival() })
  if not @allows(shot) { return none }
  slide = @slide(shot).finished()
  worn = slide.worn_floor()
  settled = Game(worn, slide.pucks, @turn.rival(), countdown: @countdown)

  // This step keeps the search short.
  prove every cell: Cell {
    settled.floor.tiles[cell] is none
      or (settled.floor.tiles[cell] == worn.tiles[cell] and settled.floor.tiles[cell] != 0)
  }

  proof survivors_stay_apart(slide.pucks, @floor, settled.floor)
  (worn, settled)
}

// The tiles that fall to the shot itself, and why.
pub fn Aftermath.shot_falls(self) -> List<Fall> { @worn?.falls() else [] }

// The tiles that fall to the tremor, or none if there isn't one.
pub fn Aftermath.tremor_falls(self) -> List<Fall>? { @shaken?.falls() }

pub fn Aftermath.next_game(self) -> Game {
  shaken = @shaken else return Game { ..copy @settled, countdown: @next_countdown }
  next = Game(shaken, @settled.pucks, @settled.turn, countdown: @next_countdown)
  proof survivors_stay_apart(@settled.pucks, @settled.floor, next.floor)
  next
}

// The game once a move has played out, with its count untouched, or none if it isn't allowed. The
// claims about tremors start from this.
pub fn Game.before_tremor(self, move: Move) -> Game? {
  claim if result is some(next) { next.countdown == @countdown }
  claim (result is not none)
    == ((any puck in @pucks {
      puck.team == @turn and if move is :shot(shot) { puck.id == shot.puck }
    }) and any puck in @pucks { puck.team != @turn })

  claim if result is some(next) and move is :shot(shot) {
    next.turn != @turn and next.floor == @floor.worn(@slide(shot).finished().crossings).collapsed()
  }

  // A pass changes nothing but whose turn it is.
  claim if result is some(next) and move is :pass {
    next.turn != @turn and next.floor == @floor and identical(next.pucks, @pucks)
  }

  // A puck is lost just when there's no tile left where it stopped.
  claim if result is some(next) and move is :shot(shot) {
    identical(
      next.pucks,
      @slide(shot).finished().pucks.filter(puck => next.floor.has_tile(puck.cell())),
    )
  }

  // Each tile that's left has lost one for each time that a puck slid off it, and no more.
  claim if result is some(next) and move is :shot(shot) {
    every cell: Cell {
      if next.floor.tiles[cell] is some(now) {
        @floor.tiles[cell]
          == now + @slide(shot).finished().routes.sum(route => route.times_left(cell))
      }
    }
  }

  // No shot leaves one puck on top of another.
  claim if result is some(next) and are_apart(@pucks, @floor) { are_apart(next.pucks, next.floor) }

  // The hole only grows, no tile gets stronger, and nobody gains a puck.
  claim if result is some(next) {
    every cell: Cell {
      if next.floor.tiles[cell] is some(now) {
        @floor.tiles[cell] is some(before) and now <= before
      }
    }
  }

  claim if result is some(next) {
    every puck in next.pucks {
      any before in @pucks { before.id == puck.id and before.team == puck.team }
    }
  }

  claim if result is some(next) { next.pucks.size <= @pucks.size }

  @aftermath(move)?.settled
}

// The game after a move and any tremor that it brings, or none if that move isn't allowed.
pub fn Game.after(self, move: Move) -> Game? {
  claim (result is not none)
    == ((any puck in @pucks {
      puck.team == @turn and if move is :shot(shot) { puck.id == shot.puck }
    }) and any puck in @pucks { puck.team != @turn })

  claim if result is some(next) { next.turn != @turn }

  // Without tremors, a turn is only its shot.
  claim if @countdown is none { identical(result, @before_tremor(move)) }

  // A lost puck or a tremor puts the count back, and any other shot or pass takes one from it.
  claim if result is some(next)
      and @before_tremor(move) is some(settled)
      and @countdown is some(count) {
    next.countdown == if settled.pucks.size < @pucks.size or count == 1 { 5 } else { count - 1 }
  }

  // A tremor breaks the tiles that were marked before the shot, and the floor then collapses as it
  // does after any shot.
  claim if result is some(next) and @before_tremor(move) is some(settled) {
    if @countdown == 1 and settled.pucks.size == @pucks.size {
      next.floor == settled.floor.shaken(@marked()).collapsed()
        and identical(next.pucks, settled.pucks.filter(puck => next.floor.has_tile(puck.cell())))
        and every cell in @marked() { not next.floor.has_tile(cell) }
    } else {
      next.floor == settled.floor and identical(next.pucks, settled.pucks)
    }
  }

  // It changes no number, and spares any unmarked tile that the shot left in the wall at 2 or more.
  claim if result is some(next) and @before_tremor(move) is some(settled) {
    every cell: Cell {
      if next.floor.has_tile(cell)
          or (touches_wall(cell) and not @marked().has(cell) and settled.floor.tiles[cell] != 1) {
        next.floor.tiles[cell] == settled.floor.tiles[cell]
      }
    }
  }

  // With or without one, the hole only grows, nobody gains a puck, and none ends on top of another.
  claim if result is some(next) {
    every cell: Cell {
      if next.floor.tiles[cell] is some(now) {
        @floor.tiles[cell] is some(before) and now <= before
      }
    }
  }

  claim if result is some(next) {
    next.pucks.size <= @pucks.size and every puck in next.pucks {
      any before in @pucks { before.id == puck.id and before.team == puck.team }
    }
  }

  claim if result is some(next) and are_apart(@pucks, @floor) { are_apart(next.pucks, next.floor) }

  // Even with a tremor, a pass moves no puck and changes no number.
  claim if result is some(next) and move is :pass {
    identical(next.pucks, @pucks.filter(puck => next.floor.has_tile(puck.cell())))
      and every cell: Cell {
        if next.floor.has_tile(cell) { next.floor.tiles[cell] == @floor.tiles[cell] }
      }
  }

  @aftermath(move)?.next_game()
}

// The tiles that a move's tremor takes, and why, or none if it brings no tremor.
pub fn Game.tremor(self, move: Move) -> List<Fall>? {
  claim (result is not none)
    == (@countdown == 1
      and @before_tremor(move) is some(settled)
      and settled.pucks.size == @pucks.size)
  claim if result is some(falls)
      and @before_tremor(move) is some(settled)
      and @after(move) is some(next) {
    falls.size == settled.floor.tile_count() - next.floor.tile_count() and every cell: Cell {
      falls.any(fall => fall.cell == cell)
        == (settled.floor.has_tile(cell) and not next.floor.has_tile(cell))
    }
  }

  // The guide asks at every change of aim, and most turns needn't be played out for the answer.
  if not @is_tremor_due() { return none }
  (try @aftermath(move)).tremor_falls()
}
