// What a player is shown of a shot before taking it. The forecast stops at the first puck that's
// hit, and leaves the rest to the player's eye.
import ./game { Game }
import ./grid { Cell }
import ./slide { Shot, Slide }
import ./vector { Vector }

// What becomes of the puck that's shot, as far as the forecast goes.
pub type Fate = stops | falls | hits(place: Vector, direction: Vector)

// The `doomed` tiles fall whatever happens after a hit, since more wear can only bring down more.
// A hit may cost a puck and call a tremor off, so they only take in the tremor if there's no hit.
pub data Forecast {
  path: List<Vector>,
  end: Vector,
  fate: Fate,
  crossed: List<Cell>,
  doomed: List<Cell>,
}

pub fn Forecast.new(game: Game, shot: Shot) -> Forecast {
  shooter = game.pucks.find_where(puck => puck.id == shot.puck) else panic("there's no such puck")
  var slide = game.slide(shot)
  while not slide.is_over() and slide.bumps.all(bump => bump.obstacle == :wall) { slide.tick() }

  puck = slide.pucks[shooter]
  hit = first_hit(game, slide)
  var falls = slide.worn_floor().falls()
  if hit is none and game.tremor(:shot(shot)) is some(more) { falls += more }
  doomed = falls.map(fall => fall.cell)
  fate: Fate = if hit is some(knock) {
    knock
  } else if doomed.has(puck.cell()) or not game.floor.has_tile(puck.cell()) {
    :falls
  } else {
    :stops
  }

  // A bank that comes after the hit, in the same tick, may be the other puck's.
  bank_count = slide.bumps.find_where(bump => bump.obstacle != :wall) else slide.bumps.size
  banks = slide.bumps[..bank_count].map(bump => bump.place)
  path = [game.pucks[shooter].position] + banks + [puck.position]
  Forecast { path, end: puck.position, fate, crossed: slide.crossings, doomed }
}

// The direction is the knock's, since by the end of its tick the puck may have fallen or bounced.
fn first_hit(game: Game, slide: Slide) -> Fate? {
  bump = try slide.bumps.first_where(bump => bump.obstacle != :wall)
  struck = game.pucks.first_where(puck => bump.obstacle == :puck(puck.id))
    else panic("there's no such puck")
  :hits(struck.position, (struck.position - bump.place).with_length(1.0))
}
