import ./slide { Shot }

table answer(trick: Trick) -> (Int, Int) {
  :over_the_edge  => (326, 40)
  :the_neck       => (90, 40)
  :getaway        => (210, 40)
  :the_fuse       => (34, 70)
  :there_and_back => (90, 60)
  :borrowed_puck  => (38, 60)
}

test "every trick can be solved, with room for an unsteady hand" {
  trick = each(Trick.all)
  (heading, power) = answer(trick)
  shot = Shot { puck: 0, heading: heading + each(-2, 0, 2), power: power + each(-4, 0, 4) }
  expect trick.opening().after(:shot(shot))?.outcome() == :won(:red)
}

test "a trick opens with all of its pucks standing, each on a tile of its own" {
  games = Trick.all.map(trick => trick.opening())
  expect games.map(game => game.count(:gold)) == [1, 3, 4, 3, 4, 3]
  expect games.all(game => game.count(:red) == 1 and game.turn == :red)
  expect games.all(game => Set.of(game.pucks.map(puck => puck.cell())).size == game.pucks.size)
}
