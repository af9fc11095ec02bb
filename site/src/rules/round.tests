import random
import ./saved_setup { SavedDuel, SavedSetup }
import ./slide { Shot }

fn duel_on(arena: Arena, has_tremors: Bool = true) -> Round {
  Round(:duel(Duel { arena, computer: none, first: :red, has_tremors }))
}

// A save says that it has none, or is from before there were any.
fn duel_without_tremors(saved: Bool?) -> Round {
  Round(SavedSetup.duel(SavedDuel { computer: none, has_tremors: saved }).setup())
}

// Shoots the player's first, second, third or fourth puck.
fn struck(round: Round, puck: Int, heading: Int, power: Int) -> Round {
  own = round.game.pucks.filter(it => it.team == round.game.turn)
  round.after(:shot(Shot { puck: own[puck - 1].id, heading, power }))
    else panic("the shot was refused")
}

// Each side taps its first puck toward its own wall.
fn stalled(take start: Round, shots: Int) -> Round {
  var round = start
  for _ in 0..shots {
    round = struck(round, 1, if round.game.turn == :red { 180 } else { 0 }, 5)
  }

  round
}

test "tremors end a duel in which both sides only tap a puck against the wall" {
  round = stalled(duel_on(:well), 35)
  var tremors = List<(Int, Int)>(), losses = List<(Int, Int, Int)>()
  for i, report in round.reports {
    if report.tremor is some(tiles) { tremors.push((i + 1, tiles)) }
    if report.red_lost + report.gold_lost > 0 {
      losses.push((i + 1, report.red_lost, report.gold_lost))
    }
  }

  expect tremors == [(5, 4), (10, 8), (15, 12), (20, 16), (25, 20), (30, 22), (35, 18)]
  expect losses == [(20, 2, 2), (30, 1, 1), (35, 1, 1)]
  expect round.game.outcome() == :draw and round.game.floor.tile_count() == 121 - 101
}

test "without tremors, such a duel goes on" {
  round = stalled(duel_without_tremors(each(some(false), none)), 100)
  expect round.game.floor.tile_count() == 120 and round.game.pucks.size == 8
  expect round.game.countdown is none and round.reports.all(report => report.tremor is none)
}

test "a trick has no count" { expect Round(:trick(each(Trick.all))).game.countdown is none }

test "crumbled tiles don't put the count back, and a tremor can cut off a whole raft" {
  var round = duel_on(:rafts)
  for (heading, power) in [(0, 5), (270, 20), (90, 5), (180, 5)] {
    round = struck(round, 1, heading, power)
  }

  expect round.reports[1].crumbled == 2
    and round.game.countdown == 1
    and round.game.marked().size == 9

  last = struck(round, 3, 0, 10)
  report = last.reports[4]
  falls = round.game.tremor(report.move) else panic("there was no tremor")
  expect falls.count(fall => fall.cause == :cut_off) == 14
  expect report
    is Report { crumbled: 0, cut_off: 0, tremor: some(43), red_lost: 0, gold_lost: 4, .. }
  expect last.game.outcome() == :won(:red) and last.game.floor.tile_count() == 121 - 46
  expect Round(last.setup.rematch()).game.countdown == 5
}

test "a duel with tremors is over within 80 shots, even if both sides try not to lose a puck" {
  set_time_limit(120s)
  arena = each(Arena.all)
  var rng = random.new(Int(arena)), round = duel_on(arena)
  while not round.is_over() {
    own = round.game.count(round.game.turn)
    tries = List.filled_by(
      20,
      _ => struck(round, rng.between(1, own), rng.below(360), rng.between(5, 15)),
    )
    round = tries.max_by(
      next => (not next.is_over(), next.game.pucks.size, next.game.floor.tile_count())
    ) else panic("nothing was tried")
    expect round.reports.size <= 80
  }
}

fn passed(take start: Round, passes: Int) -> Round {
  var round = start
  for _ in 0..passes {
    round = round.after(:pass) else panic("the pass was refused")
  }

  round
}

test "tremors end a duel in which both sides only pass, and its save replays" {
  var round = duel_on(each(Arena.all))
  while not round.is_over() {
    round = passed(round, 1)
    expect round.reports.size <= 80
  }

  for i, report in round.reports { expect (report.tremor is not none) == (i % 5 == 4) }
  expect Round.replayed(round.setup, round.saved_moves()) == round
}

test "without tremors, both sides can pass as often as they like, and nothing changes" {
  start = duel_without_tremors(each(some(false), none))
  round = passed(start, 100)
  expect round.game == start.game and round.reports.size == 100
}

test "the computer can't pass, and a trick has no pass" {
  duel = Duel { arena: :well, computer: each(Level.all), first: :red, has_tremors: false }
  expect passed(Round(:duel(duel)), 1).after(:pass) is none
  expect Round(:trick(:the_neck)).after(:pass) is none
}
