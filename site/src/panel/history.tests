import ../rules/slide { Shot }

test "a tremor is listed even if it took nothing" {
  shot = Shot { puck: 0, heading: 0, power: 5 }
  report = Report {
    move: :shot(shot),
    team: :red,
    crumbled: 2,
    cut_off: 0,
    tremor: 0,
    red_lost: 0,
    gold_lost: 0,
  }

  expect damage(report) == "2 tiles crumbled." and tremor_damage(report) == "A tremor took 0 tiles."
  expect tremor_damage(Report { ..report, tremor: none }) is none
}
