// The shot that a player is lining up.
import ./rules/forecast { Forecast }
import ./rules/game { Game }
import ./rules/puck { Puck }
import ./rules/slide { Shot, full_power, least_power }
import ./session

const first_power = 20

// What the player has chosen in this turn, if anything.
var chosen: Shot? = none

pub live own_pucks = session.game.pucks.filter(puck => puck.team == session.game.turn)

// This is none unless it's a player's turn.
pub live shot: Shot? = if session.is_players_turn {
  @chosen else @own_pucks.first().map(puck => toward_rival(puck, session.game))
} else {
  none
}

pub live forecast = @shot.map(shot => Forecast(session.game, shot))

fn toward_rival(puck: Puck, game: Game) -> Shot {
  gaps =
    game.pucks.filter(other => other.team != puck.team).map(other => other.position - puck.position)
  nearest = gaps.min_by(gap => gap.length()) else panic("there's no rival left")
  Shot { puck: puck.id, heading: nearest.degrees(), power: first_power }
}

pub fn pick(puck: Puck) {
  if @shot is some(shot) and shot.puck != puck.id { @chosen = toward_rival(puck, session.game) }
}

pub fn set_heading(degrees: Int) {
  @chosen = @shot.map(shot => Shot { ..shot, heading: degrees.floor_mod(360) })
}

pub fn set_power(power: Int) {
  @chosen = @shot.map(shot => Shot { ..shot, power: power.clamp(least_power, full_power) })
}

pub fn shoot() {
  session.shoot(@shot else return)
  @chosen = none
}
