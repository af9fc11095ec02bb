// The card that says how a game ended. It stays off the floor, so that a player can see why.
import ./rules/game { Outcome }
import ./rules/grid { cell_count }
import ./rules/trick { Trick }
import ./saves
import ./session

pub view Ending() {
  outcome = session.game.outcome()

  // The card takes the focus, and the Space that took the last shot may still be held.
  <div
    class="ending"
    data-team={if outcome is :won(team) { team.name } else { "neither" }}
    on.keydown={if event.repeat and event.key == " " { event.prevent_default() }}
  >
    match session.round.setup {
      :duel(_) => if outcome is some(ended) { <DuelEnding outcome={ended}/> }
      :trick(trick) => <TrickEnding trick={trick} outcome={outcome}/>
    }
  </div>
}

view DuelEnding(outcome: Outcome) {
  shots = session.round.reports.size.with_noun("shot", "shots")
  hole = cell_count - session.game.floor.tile_count()

  <h2>
    if outcome is :won(team) { "{team.label} wins" } else { "It's a draw" }
  </h2>
  <p>"After {shots}, the hole has grown from 1 tile to {hole}."</p>
  <div class="row">
    <button class="primary" autofocus on.click={session.play_again()}>"Play again"</button>
  </div>
}

view TrickEnding(trick: Trick, outcome: Outcome?) {
  is_solved = outcome == :won(:red)

  <h2>
    if is_solved { "Solved!" } else { "Not quite" }
  </h2>
  <p>{verdict(outcome)}</p>
  <div class="row">
    <button class.primary={not is_solved} autofocus={not is_solved} on.click={session.play_again()}>
      "Try again"
    </button>
    if is_solved and trick.next() is some(next) {
      <button class="primary" autofocus on.click={session.start(:trick(next))}>"Next trick"</button>
    } else if is_solved {
      <button class="primary" autofocus on.click={session.start(:duel(saves.last_duel))}>
        "Play a game"
      </button>
    }
  </div>
}

fn verdict(outcome: Outcome?) -> Text {
  match outcome {
    :won(:red) => "Gold is gone, and you're still standing."
    :won(:gold) => "Your own puck went down."
    :draw => "You went down with Gold, and that's only a draw."
    none => "Gold still has {session.game.count(:gold).with_noun("puck", "pucks")} standing."
  }
}
