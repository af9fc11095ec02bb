// The game that's being played.
import ./aim
import ./playback
import ./rules/round { Round, Setup }
import ./rules/slide { Shot }
import ./scene { Scene }

// While a shot plays out, this is still the round as it was before it.
pub var round = Round(Setup {})

pub live game = @round.game
pub live scene = playback.scene else Scene.at_rest(@game)
pub live is_players_turn = not shoot.running and @game.outcome() is none

pub action shoot(shot: Shot) {
  skip if running

  next = @round.after(shot) else return
  await playback.play(@game.slide(shot))
  playback.clear()
  @round = next
}

pub fn start(setup: Setup) {
  shoot.stop()
  playback.clear()
  aim.reset()
  @round = Round(setup)
  Window.focus("board")
}
