import ./slide { Shot }

table answer(trick: Trick) -> (Int, Int) {
  :over_the_edge  => (326, 40)
  :the_neck       => (90, 40)
  :getaway        => (210, 40)
  :the_fuse       => (34, 70)
  :there_and_back => (90, 60)
  :borrowed_puck  => (38, 60)
}

test "every trick can be solved, with room for an unsteady hand" {
  trick = each(Trick.all)
  (heading, power) = answer(trick)
  shot = Shot { puck: 0, heading: heading + each(-2, 0, 2), power: power + each(-4, 0, 4) }
  expect trick.opening().after(shot)?.outcome() == :won(:red)
}
