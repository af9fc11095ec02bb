// The shot that a player is lining up.
import ./input/pull { Frame, Pointer, Pull }
import ./rules/first_aim { made_safe, toward_rival }
import ./rules/forecast { Forecast }
import ./rules/puck { Puck }
import ./rules/slide { Shot, full_power, least_power }
import ./rules/vector { Vector }
import ./session
import ./sound

// A press within this many tiles of a puck picks it, since fingers aren't exact.
const reach = 0.9

// What the player has chosen in this turn, if anything.
var chosen: Shot? = none
pub var pull: Pull? = none

// The fingers that are on the floor, whoever's turn it was when they landed.
pub var fingers = Set<Int>()

pub live is_floor_held = @pull is not none or not @fingers.is_empty()

// Whether a duel is waiting for its first shot, and nobody has aimed or shot since the page opened.
pub live is_untouched = @chosen is none
  and @pull is none
  and session.last_shot is none
  and session.round.reports.is_empty()
  and session.round.setup is :duel(_)

pub live own_pucks = session.game.pucks.filter(puck => puck.team == session.game.turn)

// This can take a search, so it's kept apart from all that changes as a player aims.
live suggested: Shot? = if session.is_players_turn {
  @own_pucks.first().map(starting_shot)
} else {
  none
}

// This is none unless it's a player's turn.
pub live shot: Shot? = if session.is_players_turn {
  @pull?.shot() else @chosen else @suggested
} else {
  none
}

// The board shows the computer's aim in the same way as a player's.
pub live shown = @shot else session.computers_shot
pub live puck = @own_pucks.first_where(own => own.id == @shown?.puck)

// A slack pull has no forecast, since letting go of it does nothing.
pub live forecast: Forecast? = if @pull is some(pull) and pull.shot() is none {
  none
} else {
  @shown.map(shot => Forecast(session.game, shot))
}

fn starting_shot(own: Puck) -> Shot {
  usual = toward_rival(own, session.game)
  if session.round.setup is :duel(_) { made_safe(usual, session.game) } else { usual }
}

pub fn pick(own: Puck) {
  if @shot is some(shot) and shot.puck != own.id { @chosen = starting_shot(own) }
}

pub fn pick_next() {
  if @pull is not none { return }
  index = @own_pucks.find(@puck else return) else return
  pick(@own_pucks[(index + 1) % @own_pucks.size])
}

pub fn set_heading(degrees: Int) {
  @chosen = @shot.map(shot => Shot { ..shot, heading: degrees.floor_mod(360) })
}

pub fn set_power(power: Int) {
  @chosen = @shot.map(shot => Shot { ..shot, power: power.clamp(least_power, full_power) })
}

pub fn shoot() {
  sound.wake()
  session.play(:shot(@shot else return))
  reset()
}

pub fn pass() {
  if not session.is_players_turn or not session.round.setup.lets_pass(session.game.turn) { return }

  // The controls are about to be disabled, and one of them may have the focus.
  Window.focus("board")
  sound.wake()
  session.play(:pass)
  reset()
}

pub fn reset() {
  @chosen = none
  @pull = none
}

pub fn grab(pointer: Pointer, frame: Frame, place: Vector) {
  was_held = @is_floor_held
  if pointer.device == :finger { @fingers.add(pointer.id) }
  if @fingers.size > 1 { let_go() }
  if was_held or not session.is_players_turn { return }

  nearest = @own_pucks.min_by(own => (own.position - place).length()) else return
  if (nearest.position - place).length() < reach { pick(nearest) }
  @pull = @puck.map(picked => Pull(pointer, frame, picked, place))
}

// If the floor has moved since the press, the pointer would seem to have, so the pull is called
// off.
pub fn drag(pointer: Int, frame: Frame, place: Vector) {
  if @pull is some(pull) and not pull.frame.matches(frame) { let_go() }
  if edit @pull is some(pull) and pull.pointer.id == pointer { pull.move_to(place) }
}

pub fn release(pointer: Int) {
  @fingers.swap_remove(pointer)
  if @pull?.pointer.id != pointer { return }
  if @pull?.shot() is none { let_go() } else { shoot() }
}

pub fn interrupt(pointer: Int) {
  let_go()
  release(pointer)
}

pub fn let_go() { @pull = none }

// A button or a finger that's released in another window is never reported.
task let_go_on_blur {
  loop {
    await Window.wait_for(["blur"])
    let_go()
    @fingers.clear()
  }
}
