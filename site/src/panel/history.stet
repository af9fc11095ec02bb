// What each shot has brought down, with the latest first.
import ../rules/puck { Team }
import ../rules/round { Report }
import ../session

pub view History() {
  reports = session.round.reports

  <section class="history" aria-label="Shots so far">
    if reports.is_empty() { <Primer/> }
    <ol aria-live="polite">
      for i, report in reverse reports key i {
        <li data-team={report.team.name}>
          <b>"{i + 1}. {report.team.label}"</b>
          <span>{damage(report)}</span>
          if tremor_damage(report) is some(sentence) { <span>{sentence}</span> }
          for team in Team.all {
            lost = report.lost_by(team)
            if lost > 0 {
              <em data-team={team.name}>"{team.label} lost {lost.with_noun("puck", "pucks")}."</em>
            }
          }
        </li>
      }
    </ol>
  </section>
}

view Primer() {
  <ul>
    <li>"Each tile loses 1 when a puck crosses it."</li>
    <li>"A 0 crumbles. So does a 1 on a hole's rim."</li>
    <li>"Tiles cut off from the wall drop together."</li>
    if session.game.countdown is not none {
      <li>"Five shots with no puck lost bring a tremor."</li>
    }
    <li>"The last player with a puck wins."</li>
  </ul>
}

fn damage(report: Report) -> Text {
  if report.move is :pass { return "Passed." }
  crumbled = "{report.crumbled.with_noun("tile", "tiles")} crumbled"
  if report.cut_off > 0 { return "{crumbled}, cutting off {report.cut_off} more." }
  if report.crumbled > 0 { return "{crumbled}." }
  if report.tremor is none { "The floor held." } else { "Nothing crumbled." }
}

fn tremor_damage(report: Report) -> Text? {
  report.tremor.map(tiles => "A tremor took {tiles.with_noun("tile", "tiles")}.")
}
