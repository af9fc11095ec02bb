// The game that's being played.
import ./playback
import ./rules/arena { Arena }
import ./rules/slide { Shot }
import ./scene { Scene }

// While a shot plays out, this is still the game as it was before it.
pub var game = Arena.well.opening(:red)

pub live scene = playback.scene else Scene.at_rest(@game)
pub live is_players_turn = not shoot.running and @game.outcome() is none

pub action shoot(shot: Shot) {
  skip if running

  next = @game.after(shot) else return
  await playback.play(@game.slide(shot))
  playback.clear()
  @game = next
}
