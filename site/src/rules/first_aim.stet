// The aim that a turn, or a newly picked puck, starts with.
import ./forecast { Forecast }
import ./game { Game }
import ./puck { Puck }
import ./slide { Heading, Shot, least_power }

const first_power = 20

pub fn toward_rival(puck: Puck, game: Game) -> Shot {
  gaps =
    game.pucks.filter(other => other.team != puck.team).map(other => other.position - puck.position)
  nearest = gaps.min_by(gap => gap.length()) else panic("there's no rival left")
  Shot { puck: puck.id, heading: nearest.degrees(), power: first_power }
}

// If the guide would show the puck falling, this is the weakest shot in the nearest direction for
// which it wouldn't. Otherwise, or if there's no such direction, it's the usual shot.
pub fn made_safe(usual: Shot, game: Game) -> Shot {
  claim result.puck == usual.puck
  claim if not is_shown_falling(usual, game) or is_shown_falling(result, game) { result == usual }
  claim every heading: Heading {
    if not is_shown_falling(Shot { ..usual, heading, power: 5 }, game) {
      not is_shown_falling(result, game)
    }
  }

  if not is_shown_falling(usual, game) { return usual }
  var weakest = List.filled_by(360, heading => Shot { ..usual, heading, power: least_power })
  weakest.sort_by(shot => degrees_between(shot.heading, usual.heading))
  weakest.first_where(shot => not is_shown_falling(shot, game)) else usual
}

fn is_shown_falling(shot: Shot, game: Game) -> Bool { Forecast(game, shot).fate == :falls }

fn degrees_between(a: Heading, b: Heading) -> Int { min((a - b).abs(), 360 - (a - b).abs()) }
