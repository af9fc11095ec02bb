// The card that says how a game ended.
import ./rules/game { Outcome }
import ./rules/grid { cell_count }
import ./session

pub view Ending(outcome: Outcome) {
  shots = session.round.reports.size.with_noun("shot", "shots")
  hole = cell_count - session.game.floor.tile_count()

  <div class="ending" data-team={if outcome is :won(team) { team.name } else { "neither" }}>
    <h2>{headline(outcome)}</h2>
    <p>"After {shots}, the hole has grown from 1 tile to {hole}."</p>
    <div class="row">
      <button class="primary" autofocus on.click={session.start(session.round.setup.rematch())}>
        "Play again"
      </button>
    </div>
  </div>
}

fn headline(outcome: Outcome) -> Text {
  match outcome {
    :won(team) => "{team.label} wins"
    :draw => "A draw. Down together!"
  }
}
