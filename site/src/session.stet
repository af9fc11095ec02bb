// The game that's being played.
import ./aim
import ./input/focus
import ./playback
import ./rules/computer { Search }
import ./rules/game { Move }
import ./rules/round { Round, Setup }
import ./rules/slide { Shot }
import ./saves
import ./scene { Scene }
import ./sound

const shots_tried_a_frame = 12
const time_to_take_aim = 1100ms

// While a shot plays out, this is still the round as it was before it.
pub var round = saves.round()

// The shot that the computer has settled on, which it shows for a moment before taking it.
pub var computers_shot: Shot? = none

pub var last_shot: Shot? = none

pub live game = @round.game
pub live scene = playback.scene else Scene.at_rest(@game)
pub live marked = @game.marked().filter(cell => @scene.floor.has_tile(cell))
pub live is_tremor = @scene.is_tremor
pub live is_pass = @scene.is_pass
pub live is_under_way = not @round.is_over() and (play.running or not @round.reports.is_empty())
pub live is_computers_turn = not play.running and @round.computer_to_play() is not none
pub live is_players_turn = not play.running and not @is_computers_turn and not @round.is_over()

pub action play(move: Move) {
  skip if running

  next = @round.after(move) else panic("the page offered a move that isn't allowed")

  // Saving first means that a reload can't take back a shot that's going badly.
  if not saves.keep(next) { return }
  match move {
    :shot(shot) => {
      @last_shot = shot
      await playback.show_shot(@game.slide(shot))
    }
    :pass => await playback.show_pass(@game)
  }

  if @game.tremor(move) is some(falls) { await playback.show_tremor(falls) }
  playback.clear()
  @round = next
  if next.has_human_winner() { sound.play(:fanfare) }
}

task take_computers_turn {
  run while @is_computers_turn
  restart on @round, saves.computers_seed

  level = @round.computer_to_play() else panic("it isn't the computer's turn")
  var search = Search(@game, level, saves.computers_seed)
  while not search.is_done() {
    _ = await Window.next_frame()
    search.consider(shots_tried_a_frame)
  }

  @computers_shot = search.choice()
  await sleep(time_to_take_aim)
  play(:shot(@computers_shot.take() else panic("the computer's shot has gone")))
}

// A browser keeps one game, so every tab shows that one, once its own shot has played out.
task follow_other_tabs {
  run while saves.is_behind and not play.running

  switch_to(saves.catch_up())
}

pub fn start(setup: Setup) { begin(setup, is_newly_chosen: true) }
pub fn play_again() { begin(@round.setup.rematch(), is_newly_chosen: false) }

fn begin(setup: Setup, is_newly_chosen: Bool) {
  switch_to(Round(setup))
  _ = saves.keep(@round, is_newly_chosen: is_newly_chosen)
  focus.give_to_floor()
}

fn switch_to(take next: Round) {
  play.stop()
  playback.clear()
  aim.reset()
  @computers_shot = none
  @round = next
}
