// Who has how many pucks, and whose shot it is.
import ../rules/puck { Team }
import ../session

pub view Scoreboard() {
  <section class="scoreboard" aria-label="Score">
    for team in Team.all { <Player team={team}/> }
    <p role="status">{status()}</p>
  </section>
}

view Player(team: Team) {
  count = session.game.count(team)
  lost = session.round.reports.sum(report => report.lost_by(team))
  is_up = session.game.turn == team and session.game.outcome() is none

  <div class="player" class.up={is_up} data-team={team.name}>
    <strong>{team.label}</strong>
    <span class="pips" role="img" aria-label="{team.label} has {count.with_noun("puck", "pucks")}">
      for i in 0..count + lost { <i class.lost={i >= count}></i> }
    </span>
  </div>
}

fn status() -> Text {
  if session.game.outcome() is not none { return "The game is over." }
  if not session.is_players_turn { return "{session.game.turn.label} shoots…" }
  "{session.game.turn.label} to shoot. Pull a puck back, and let go."
}
