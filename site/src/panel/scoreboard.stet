// Who has how many pucks, and whose shot it is.
import ../rules/puck { Team }
import ../session

pub view Scoreboard() {
  <section class="scoreboard" aria-label="Score">
    for team in Team.all { <Player team={team}/> }
    <p role="status">{status()}</p>
  </section>
}

view Player(team: Team) {
  count = session.game.count(team)
  lost = session.round.reports.sum(report => report.lost_by(team))
  is_up = session.game.turn == team and not session.round.is_over()

  <div class="player" class.up={is_up} data-team={team.name}>
    <div><strong>{team.label}</strong> <small>{role(team)}</small></div>
    <span class="pips" role="img" aria-label="{team.label} has {count.with_noun("puck", "pucks")}">
      for i in 0..count + lost { <i class.lost={i >= count}></i> }
    </span>
  </div>
}

fn role(team: Team) -> Str {
  :duel(duel) = session.round.setup else return if team == :red { "You" } else { "Target" }
  level = duel.computer else return if team == :red { "Player 1" } else { "Player 2" }
  if team == :red { "You" } else { level.label }
}

fn status() -> Text {
  if session.game.outcome() is :won(team) { return "{team.label} is the last one standing." }
  if session.game.outcome() == :draw { return "Nobody has a puck left." }
  if session.round.is_over() { return "That was your one shot." }
  if session.is_computers_turn { return "The computer is taking aim…" }
  if session.is_tremor { return "A tremor shakes the floor…" }
  if session.is_pass { return "{session.game.turn.label} passes…" }
  if not session.is_players_turn { return "{session.game.turn.label} shoots…" }
  if session.round.setup is :trick(trick) { return "{trick.label}: {trick.hint}" }
  "{session.game.turn.label} to shoot. Pull a puck back, and let go."
}
