import test_tabs { css, wait }
import ../helpers { open_game, open_trick }
import ../rules/slide { Shot }

test "a tremor is listed even if it took nothing" {
  shot = Shot { puck: 0, heading: 0, power: 5 }
  report = Report {
    move: :shot(shot),
    team: :red,
    crumbled: 2,
    cut_off: 0,
    tremor: 0,
    red_lost: 0,
    gold_lost: 0,
  }

  expect damage(report) == "2 tiles crumbled." and tremor_damage(report) == "A tremor took 0 tiles."
  expect tremor_damage(Report { ..report, tremor: none }) is none
}

test "the rules stand in for the list until the first turn, and name a tremor only if one can come"
    with test_tabs {
  primer = css(".history ul li")
  tab = open_game()
  expect tab.texts(css(".player small")) == ["Player 1", "Player 2"]
  var lines = tab.texts(primer)
  expect lines.size == 5
  expect lines.remove(3) == "Five shots with no puck lost bring a tremor."
  tab.click("Pass")
  wait(1s)
  expect tab.count(primer) == 0
  expect open_game(has_tremors: false).texts(primer) == lines
  expect open_trick("The Neck").texts(primer) == lines
}
