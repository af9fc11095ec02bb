import random
import ./arena { Arena }
import ./floor { patched }
import ./game { Countdown }
import ./helpers { puck_at }
import ./puck { Puck }
import ./slide { Heading, Power }

test "a forecast follows a bank shot, and stops at the first puck" {
  game = Game(patched([]), [puck_at(0, 1, 0), puck_at(1, 4, 0)], :red)
  forecast = Forecast(game, Shot { puck: 0, heading: 270, power: 100 })
  expect forecast.path.map(place => place.x.round()) == [2.0, 0.0, 4.0]
  expect forecast.crossed == [1, 0, 1, 2]
  expect forecast.fate is :hits(place, direction) and place.x == 4.5 and direction.x > 0.99
}

test "a forecast's line doesn't take in the bank of a puck that's struck against the wall" {
  by_the_wall = Puck { id: 1, team: :gold, position: Vector { x: 5.5, y: 0.4 } }
  game = Game(patched([]), [puck_at(0, 5, 3), by_the_wall], :red)
  forecast = Forecast(game, Shot { puck: 0, heading: 0, power: 100 })
  expect forecast.path.map(place => place.y.floor()) == [3.0, 1.0]
}

test "a forecast's arrow points into the hole, when the puck that's hit is right on its edge" {
  on_the_edge = Puck { id: 1, team: :gold, position: Vector { x: 3.99, y: 0.5 } }
  game = Game(patched(["5555."]), [puck_at(0, 0, 0), on_the_edge], :red)
  forecast = Forecast(game, Shot { puck: 0, heading: 90, power: 100 })
  expect forecast.fate is :hits(_, direction) and direction.degrees() == 90
}

test "a forecast warns of a puck that cuts away its own ground" {
  game =
    Game(patched(["55555", "5..2.", "5.99.", "5...."]), [puck_at(0, 3, 1), puck_at(1, 9, 9)], :red)
  forecast = Forecast(game, Shot { puck: 0, heading: 180, power: 5 })
  expect forecast.fate == :falls and forecast.doomed == [14, 24, 25]
}

test "a forecast takes in a tremor, unless the shot hits a puck or costs one" {
  game = Game(patched(["55555."]), [puck_at(0, 1, 0), puck_at(1, 1, 3)], :red, countdown: 1)
  (heading, power, doomed, does_fall) = each(
    (90, 10, "4 6 16", false),
    (90, 15, "4 6 16", true),
    (90, 30, "", true),
    (180, 15, "", false),
  )

  forecast = Forecast(game, Shot { puck: 0, heading, power })
  expect forecast.doomed.map(cell => "{cell}").join(" ") == doomed
    and (forecast.fate == :falls) == does_fall
}

test "what a forecast promises comes true" (arena: Arena, strokes: List<(u8, Heading, Power)>) {
  var game = arena.opening(:red)

  // Either there are no tremors, or one is due at every shot.
  countdown: Countdown? = each(none, some(1))
  for (pick, heading, power) in strokes {
    if game.outcome() is not none { break }
    game = Game(game.floor, game.pucks, game.turn, countdown: countdown)
    own = game.pucks.filter(puck => puck.team == game.turn)
    shot = Shot { puck: own[Int(pick) % own.size].id, heading, power }
    forecast = Forecast(game, shot)
    next = game.after(:shot(shot)) else panic("the shot was refused")

    expect forecast.doomed.all(cell => game.floor.has_tile(cell) and not next.floor.has_tile(cell))
    crossings = game.slide(shot).finished().crossings
    expect forecast.crossed == crossings[..forecast.crossed.size]
    if forecast.fate is not :hits(_, _) {
      expect forecast.crossed == crossings
      expect game.floor.tile_count() - next.floor.tile_count() == forecast.doomed.size
      rest = next.pucks.first_where(puck => puck.id == shot.puck)?.position
      expect rest == if forecast.fate == :falls { none } else { forecast.end }
    }

    game = next
  }
}

// Where a puck that slides from `start` along `way` first touches one that stands at `target`.
fn touching_place(start: Vector, way: Vector, target: Vector) -> Vector {
  along = (target - start).dot(way)
  aside = (target - (start + way * along)).length()
  start + way * (along - (0.76 * 0.76 - aside * aside).sqrt())
}

test "the arrow points away from the touch, whatever is just behind the puck that's hit" (
  seed: u32,
) {
  var rng = random.new(seed)
  behind = each("nothing", "a hole", "a wall", "a puck")
  target = Vector { x: if behind == "a wall" { 10.61 } else { 5.99 }, y: 2.0 + rng.float() }
  way = Vector.heading(rng.between(70, 110))
  start = target - way * 1.5 + Vector { y: rng.float() - 0.5 }
  var pucks: List<Puck> = [
    Puck { id: 0, team: :red, position: start },
    Puck { id: 1, team: :gold, position: target },
  ]
  if behind == "a puck" {
    pucks.push(Puck { id: 2, team: :gold, position: target + Vector.heading(60) * 0.77 })
  }

  // Pucks move in the order of the list, which mustn't show.
  if rng.chance(0.5) { pucks.reverse() }
  floor = patched(if behind == "a hole" { ["5", "555555.", "555555.", "555555."] } else { ["5"] })
  shot = Shot { puck: 0, heading: way.degrees(), power: rng.between(20, 100) }
  expected = (target - touching_place(start, way, target)) / 0.76
  expect Forecast(Game(floor, pucks, :red), shot).fate is :hits(place, direction)
    and place == target
    and (direction - expected).length() < 1e-6
}
