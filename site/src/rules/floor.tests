import random
import ./helpers { collapsed_slowly }

test "a tile loses one for each crossing, and stops at 0" {
  expect patched(["53.1"]).worn([0, 1, 0, 2, 3, 3]) == patched(["32.0"])
}

test "a 1 crumbles on the rim, but lasts anywhere else" {
  expect patched(["5.15", "5551"]).collapsed() == patched(["5..5", "5551"])
}

test "a 0 opens a new hole, and the crack runs on through the 1s" {
  floor = patched(["55555", "50112"])
  expect floor.collapsed() == patched(["55555", "5...2"])
  expect floor.falls().map(fall => fall.cause) == [:crumbled(0), :crumbled(1), :crumbled(2)]
}

test "an island hangs by its last neck, and drops whole when that goes" {
  floor = patched(["55555", "5..2.", "5.99.", "5...."])
  expect floor.collapsed() == floor
  cut = floor.worn([cell_at(3, 1)])
  expect cut.collapsed() == patched(["55555", "5....", "5....", "5...."])
  expect cut.falls().filter(fall => fall.cause == :cut_off).map(fall => fall.cell) == [24, 25]
}

test "a corner holds nothing up" {
  expect patched(["555", "5.5", ".9.", "5.5"]).collapsed() == patched(["555", "5.5", "...", "5.5"])
}

test "a tile that touches the wall needs no neighbors" {
  floor = patched([".2.", "5.5"])
  expect floor.collapsed() == floor
}

test "a collapse matches the slow rules" (seed: u16) {
  var rng = random.new(seed)
  floor = Floor {
    tiles: List.filled_by(cell_count, _ => if rng.chance(0.15) {
      none
    } else {
      Strength(rng.below(6))
    }),
  }

  expect floor.collapsed() == collapsed_slowly(floor)
}
