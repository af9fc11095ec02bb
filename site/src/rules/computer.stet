// The computer's play. It tries shots on a copy of the game, picks one that it can rely on, and
// then strikes it with a hand that's less than steady.
import random { Rng }
import ./floor { Floor }
import ./game { Game }
import ./grid { cell_count }
import ./puck { Puck, Team, center_of }
import ./slide { Power, Shot, full_power, least_power }

// `tries` is how many shots it considers, and `wobble` is the most degrees that it can be off by.
pub table Level | label: Str | tries: Int | wobble: Int {
  gentle        | "Gentle"   | 24         | 6
  sharp         | "Sharp"    | 160        | 2
  ruthless      | "Ruthless" | 700        | 0
}

const finalists = 5

data Rated { shot: Shot, score: F64 }

// The search goes a few shots at a time, so that the page can draw in between.
pub type Search { pub readonly game: Game, level: Level, rng: Rng, rated: List<Rated> = [] }
  claim every rated in @rated { @game.allows(rated.shot) }

pub fn Search.new(game: Game, level: Level, seed: Int) -> Search {
  require game.outcome() is none
  claim identical(result.game, game)

  Search { game, level, rng: random.new(seed) }
}

pub fn Search.is_done(self) -> Bool { @rated.size >= @level.tries }

pub fn Search.consider(edit self, count: Int) {
  claim identical(@game, old @game)

  for _ in 0..min(count, @level.tries - @rated.size) {
    shot = imagine(@game, edit @rng)
    @rated.push(Rated { shot, score: score(@game, shot) })
  }
}

// Of the best few shots, this takes the one that suffers least from a wobble.
pub fn Search.choice(edit self) -> Shot {
  // The page would wait forever on a shot that the game refused.
  claim identical(@game, old @game) and @game.allows(result)

  wobble = @level.wobble
  @rated.sort_by(rated => -rated.score)
  best = @rated[..min(finalists, @rated.size)].max_by(rated => {
    rated.score
      + score(@game, turned(rated.shot, wobble))
      + score(@game, turned(rated.shot, -wobble))
  }) else panic("no shot has been considered")

  turned(best.shot, @rng.between(-wobble, wobble))
}

fn turned(shot: Shot, degrees: Int) -> Shot {
  Shot { ..shot, heading: (shot.heading + degrees).floor_mod(360) }
}

// Half of the shots go near a rival, and the rest go anywhere.
fn imagine(game: Game, edit rng: Rng) -> Shot {
  own = any_puck(game, game.turn, edit rng)
  power = Power(rng.between(least_power, full_power))
  if rng.chance(0.5) { return Shot { puck: own.id, heading: rng.below(360), power } }

  target = any_puck(game, game.turn.rival(), edit rng)
  gap = target.position - own.position
  spread = (45.0 / gap.length()).to_int_clamped(1, 60)
  turned(Shot { puck: own.id, heading: gap.degrees(), power }, rng.between(-spread, spread))
}

fn any_puck(game: Game, team: Team, edit rng: Rng) -> Puck {
  rng.choice(game.pucks.filter(puck => puck.team == team)) else panic("the game is over")
}

// Pucks count for most, and then how safely they stand. A little credit for breaking tiles keeps
// the game moving.
fn score(game: Game, shot: Shot) -> F64 {
  next = game.after(:shot(shot)) else panic("the computer thought of a shot that isn't allowed")
  match next.outcome() {
    :won(team) => return if team == game.turn { 1000.0 } else { -1000.0 }
    :draw => return 0.0
    none => {}
  }

  var total = F64(game.floor.tile_count() - next.floor.tile_count())
  for puck in next.pucks {
    // The rival shoots next, so danger to our own pucks is the more pressing.
    risk = danger(puck, next.floor)
    total += if puck.team == game.turn { 100.0 - 30.0 * risk } else { 20.0 * risk - 100.0 }
  }

  total
}

// From 0 to about 1, by how much of the floor near a puck is gone.
fn danger(puck: Puck, floor: Floor) -> F64 {
  var total = 0.0
  for cell in 0..cell_count {
    if floor.has_tile(cell) { continue }
    gap = center_of(cell) - puck.position
    total += 1.0 / (1.0 + gap.dot(gap))
  }

  total / (total + 1.0)
}
