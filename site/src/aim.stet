// The shot that a player is lining up, until they take it or pass.
import ./input/floor_presses
import ./rules/first_aim { made_safe, toward_rival }
import ./rules/forecast { Forecast }
import ./rules/puck { Puck }
import ./rules/slide { Shot, full_power, least_power }
import ./rules/vector { Vector }
import ./session
import ./sound

// A press within this many tiles of a puck picks it, since fingers aren't exact.
const reach = 0.9

// What the player has chosen in this turn, if anything.
var chosen: Shot? = none

// Whether a duel is waiting for its first shot, and nobody has aimed or shot since the page opened.
pub live is_untouched = @chosen is none
  and floor_presses.pull is none
  and session.last_shot is none
  and session.round.reports.is_empty()
  and session.round.setup is :duel(_)

pub live own_pucks = session.game.pucks.filter(puck => puck.team == session.game.turn)

// This can take a search, so it's kept apart from all that changes as a player aims.
live suggested: Shot? = if session.is_players_turn {
  @own_pucks.first().map(starting_shot)
} else {
  none
}

// This is none unless it's a player's turn.
pub live shot: Shot? = if session.is_players_turn {
  floor_presses.pull?.shot() else @chosen else @suggested
} else {
  none
}

// The board shows the computer's aim in the same way as a player's.
pub live shown = @shot else session.computers_shot
pub live puck = @own_pucks.first_where(own => own.id == @shown?.puck)

// A slack pull has no forecast, since letting go of it does nothing.
pub live forecast: Forecast? = if floor_presses.pull is some(pull) and pull.shot() is none {
  none
} else {
  @shown.map(shot => Forecast(session.game, shot))
}

pub live can_pass = session.is_players_turn and session.round.setup.lets_pass(session.game.turn)

fn starting_shot(own: Puck) -> Shot {
  usual = toward_rival(own, session.game)
  if session.round.setup is :duel(_) { made_safe(usual, session.game) } else { usual }
}

pub fn pick(own: Puck) {
  if @shot is some(shot) and shot.puck != own.id { @chosen = starting_shot(own) }
}

pub fn pick_near(place: Vector) {
  nearest = @own_pucks.min_by(own => (own.position - place).length()) else return
  if (nearest.position - place).length() < reach { pick(nearest) }
}

pub fn pick_next() {
  if floor_presses.pull is not none { return }
  index = @own_pucks.find(@puck else return) else return
  pick(@own_pucks[(index + 1) % @own_pucks.size])
}

pub fn set_heading(degrees: Int) {
  @chosen = @shot.map(shot => Shot { ..shot, heading: degrees.floor_mod(360) })
}

pub fn set_power(power: Int) {
  @chosen = @shot.map(shot => Shot { ..shot, power: power.clamp(least_power, full_power) })
}

pub fn shoot() {
  sound.wake()
  session.play(:shot(@shot else return))
  reset()
}

pub fn pass() {
  if not @can_pass { return }
  sound.wake()
  session.play(:pass)
  reset()
}

pub fn reset() {
  @chosen = none
  floor_presses.call_off_pull()
}
