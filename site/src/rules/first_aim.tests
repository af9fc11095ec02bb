import ./floor { patched }
import ./game { Countdown }
import ./helpers { puck_at }

// The direction and the power that Red starts with, from the middle of the first row.
fn aim_on(rows: [Str], countdown: Countdown? = none) -> (Int, Int) {
  game = Game(patched(rows), [puck_at(0, 2, 0), puck_at(1, 9, 0)], :red, countdown: countdown)
  shot = made_safe(toward_rival(game.pucks[0], game), game)
  (shot.heading, shot.power)
}

test "an aim that's safe is left alone" { expect aim_on(["55555555."]) == (90, 20) }

test "an aim into a hole is weakened, and turned no further than it has to be" {
  expect aim_on(["5555."]) == (90, 5)
  expect aim_on(["555."]) == (135, 5)
}

test "an aim keeps off the tiles that a tremor is about to take" {
  expect aim_on(["5555555."]) == (90, 20)
  expect aim_on(["5555555."], countdown: 1) == (90, 5)
  expect aim_on(["5555."], countdown: 1) == (120, 5)
}

test "with holes all round, a bank off the wall will do, and if nothing will, the aim is left alone" {
  expect aim_on(["5.2.5", "5...5"]) == (37, 5)
  expect aim_on(["5.2.5", "5...5"], countdown: 1) == (90, 20)
}
