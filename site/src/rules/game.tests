import ./floor { patched }
import ./helpers { puck_at }

fn shoot(game: Game, puck: Int, heading: Int, power: Int) -> Game {
  game.after(Shot { puck, heading, power }) else panic("the shot was refused")
}

test "a shot wears the floor and passes the turn" {
  next = shoot(Game(patched([]), [puck_at(0, 0, 0), puck_at(1, 9, 9)], :red), 0, 90, 15)
  expect next.floor == patched(["444"])
  expect next.turn == :gold and next.outcome() is none
}

test "knocking the last rival into the hole wins, and ends the game" {
  next = shoot(Game(patched(["55555."]), [puck_at(0, 0, 0), puck_at(1, 3, 0)], :red), 0, 90, 30)
  expect next.outcome() == :won(:red)
  expect not next.allows(Shot { puck: 0, heading: 0, power: 10 })
}

test "sliding your own last puck into the hole loses" {
  next = shoot(Game(patched(["55."]), [puck_at(0, 0, 0), puck_at(1, 9, 9)], :red), 0, 90, 30)
  expect next.outcome() == :won(:gold)
}

fn peninsula() -> Floor { patched(["555555", "5..2.5", "5.99.5", "5....5"]) }

test "cutting a neck drops every puck on the island" {
  pucks = [puck_at(0, 3, 1), puck_at(1, 2, 2), puck_at(3, 3, 2)]
  next = shoot(Game(peninsula(), pucks, :red), 0, 0, 5)
  expect next.pucks.map(puck => puck.id) == [0] and next.outcome() == :won(:red)
}

test "it's a draw when both last pucks drop together" {
  next = shoot(Game(peninsula(), [puck_at(0, 3, 1), puck_at(1, 2, 2)], :red), 0, 180, 5)
  expect next.outcome() == :draw
}

test "a tile that's worn out holds until the pucks have stopped" {
  next = shoot(Game(patched(["5155"]), [puck_at(0, 2, 0), puck_at(1, 9, 9)], :red), 0, 270, 35)
  expect next.floor == patched(["4.34"]) and next.count(:red) == 1
}

test "nobody can shoot a rival's puck, or one that isn't there" {
  game = Game(patched([]), [puck_at(0, 0, 0), puck_at(1, 9, 9)], :red)
  expect game.after(Shot { puck: 1, heading: 0, power: 10 }) is none
  expect game.after(Shot { puck: 2, heading: 0, power: 10 }) is none
}
