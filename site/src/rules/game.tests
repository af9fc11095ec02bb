import random
import ./arena { Arena }
import ./floor { patched }
import ./helpers { beside, collapsed_slowly, puck_at }

fn shoot(game: Game, puck: Int, heading: Int, power: Int) -> Game {
  game.after(:shot(Shot { puck, heading, power })) else panic("the shot was refused")
}

test "a shot wears the floor and passes the turn" {
  next = shoot(Game(patched([]), [puck_at(0, 0, 0), puck_at(1, 9, 9)], :red), 0, 90, 15)
  expect next.floor == patched(["444"])
  expect next.turn == :gold and next.outcome() is none
}

test "knocking the last rival into the hole wins, and ends the game" {
  next = shoot(Game(patched(["55555."]), [puck_at(0, 0, 0), puck_at(1, 3, 0)], :red), 0, 90, 30)
  expect next.outcome() == :won(:red)
  expect not next.allows(Shot { puck: 0, heading: 0, power: 10 })
}

test "sliding your own last puck into the hole loses" {
  next = shoot(Game(patched(["55."]), [puck_at(0, 0, 0), puck_at(1, 9, 9)], :red), 0, 90, 30)
  expect next.outcome() == :won(:gold)
}

fn peninsula() -> Floor { patched(["555555", "5..2.5", "5.99.5", "5....5"]) }

test "cutting a neck drops every puck on the island" {
  pucks = [puck_at(0, 3, 1), puck_at(1, 2, 2), puck_at(3, 3, 2)]
  next = shoot(Game(peninsula(), pucks, :red), 0, 0, 5)
  expect next.pucks.map(puck => puck.id) == [0] and next.outcome() == :won(:red)
}

test "it's a draw when both last pucks drop together" {
  next = shoot(Game(peninsula(), [puck_at(0, 3, 1), puck_at(1, 2, 2)], :red), 0, 180, 5)
  expect next.outcome() == :draw
}

test "a tile that's worn out holds until the pucks have stopped" {
  next = shoot(Game(patched(["5155"]), [puck_at(0, 2, 0), puck_at(1, 9, 9)], :red), 0, 270, 35)
  expect next.floor == patched(["4.34"]) and next.count(:red) == 1
}

test "nobody can shoot a rival's puck, or one that isn't there" {
  game = Game(patched([]), [puck_at(0, 0, 0), puck_at(1, 9, 9)], :red)
  expect game.after(:shot(Shot { puck: 1, heading: 0, power: 10 })) is none
  expect game.after(:shot(Shot { puck: 2, heading: 0, power: 10 })) is none
}

test "a tremor takes the rim, however strong and even by the wall, but no tile at its corners" {
  game = Game(patched(["59.95", "55955"]), [puck_at(0, 0, 9), puck_at(1, 9, 9)], :red, countdown: 1)
  expect game.marked() == [1, 3, 13]
  next = shoot(game, 0, 0, 5)
  expect next.floor.tiles[..22] == patched(["5...5", "55.55"]).tiles[..22]
  expect next.countdown == 5 and next.turn == :gold and next.marked().is_empty()
}

test "a shot that costs either side a puck puts the count back, with no tremor" {
  pucks = [puck_at(0, 0, 0), puck_at(1, 3, 0), puck_at(2, 5, 3), puck_at(3, 9, 9)]
  game = Game(patched(["55555."]), pucks, :red, countdown: each(1, 2, 5))
  (puck, heading, loser) = each((0, 90, Team.gold), (2, 0, Team.red))
  next = shoot(game, puck, heading, 30)
  expect next.count(loser) == 1 and next.countdown == 5 and next.floor.tile_count() == 120
  expect game.tremor(:shot(Shot { puck, heading, power: 30 })) is none
}

test "a tremor still comes when the shot has already crumbled every marked tile" {
  game = Game(patched([".2", "2"]), [puck_at(0, 1, 0), puck_at(1, 9, 9)], :red, countdown: 1)
  expect game.tremor(:shot(Shot { puck: 0, heading: 225, power: 15 }))?.size == 0
  next = shoot(game, 0, 225, 15)
  expect next.floor.tile_count() == 118 and next.pucks.size == 2 and next.countdown == 5
}

test "a tremor can win, lose or draw the game" {
  (red, gold, outcome) =
    each((8, 4, Outcome.won(:red)), (4, 8, Outcome.won(:gold)), (4, 6, Outcome.draw))
  game = Game(patched(["55555."]), [puck_at(0, red, 1), puck_at(1, gold, 0)], :red, countdown: 1)
  expect shoot(game, 0, 0, 5).outcome() == outcome
}

fn pass(game: Game) -> Game { game.after(:pass) else panic("the pass was refused") }

test "a pass gives the rival the turn, and takes one from any count" {
  (floor, pucks) = (patched(["5155.2"]), [puck_at(0, 1, 0), puck_at(1, 5, 0)])
  expect pass(Game(floor, pucks, :red)) == Game(floor, pucks, :gold)
  expect pass(Game(floor, pucks, :gold, countdown: 2)) == Game(floor, pucks, :red, countdown: 1)
}

test "a pass at a count of 1 brings the tremor, which can end the game, and then nobody can pass" {
  game = Game(patched(["55555."]), [puck_at(0, 4, 0), puck_at(1, 9, 9)], :red, countdown: 1)
  next = pass(game)
  expect game.tremor(:pass)?.size == 3 and next.floor == patched(["5555...", "55555."])
  expect next.outcome() == :won(:gold) and next.after(:pass) is none
}

// A turn as the owner words it. It gives the floor, the pucks, the count, and what a tremor took.
fn turn_slowly(game: Game, move: Move) -> (Floor, List<Puck>, Int?, Int?) {
  var floor = game.floor, pucks = game.pucks
  if move is :shot(shot) {
    slide = game.slide(shot).finished()
    floor = collapsed_slowly(slide.worn_floor())
    pucks = slide.pucks.filter(puck => floor.has_tile(puck.cell()))
  }

  before = game.countdown else return (floor, pucks, none, none)
  count = if pucks.size == game.pucks.size { Int(before) - 1 } else { 5 }
  if count > 0 { return (floor, pucks, count, none) }

  standing = floor.tile_count()
  for cell in 0..cell_count {
    if beside(cell).any(other => game.floor.tiles[other] is none) { floor.tiles[cell] = none }
  }

  floor = collapsed_slowly(floor)
  pucks.retain(puck => floor.has_tile(puck.cell()))
  (floor, pucks, 5, standing - floor.tile_count())
}

test "every turn of a drawn game matches the slow rules" {
  set_time_limit(120s)
  (arena, has_tremors, has_passes) = (each(Arena.all), each(true, false), each(true, false))
  var rng = random.new(Int(arena)), tremors = 0
  for _ in 0..40 {
    var game = arena.opening(:red, has_tremors: has_tremors)
    for _ in 0..30 {
      if game.outcome() is not none { break }
      own = rng.choice(game.pucks.filter(puck => puck.team == game.turn)) else panic("no puck")

      // Most shots are gentle, so that the count runs out.
      power = rng.between(5, if rng.chance(0.85) { 8 } else { 100 })
      shot = Shot { puck: own.id, heading: rng.below(360), power }
      move: Move = if has_passes and rng.chance(0.4) { :pass } else { :shot(shot) }
      (floor, pucks, count, taken) = turn_slowly(game, move)
      expect game.tremor(move)?.size == taken
      if taken is not none { tremors += 1 }
      game = game.after(move) else panic("the move was refused")
      expect game.floor == floor and game.pucks == pucks and game.countdown == count
    }
  }

  expect if has_tremors { tremors >= 5 } else { tremors == 0 }
}
