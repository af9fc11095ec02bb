import ./arena { Arena }
import ./floor { patched }
import ./helpers { puck_at }

fn chosen(game: Game, level: Level, seed: Int) -> Shot {
  var search = Search(game, level, seed)
  while not search.is_done() { search.consider(50) }
  search.choice()
}

fn after_choice(game: Game, level: Level, seed: Int) -> Game {
  game.after(:shot(chosen(game, level, seed))) else panic("the computer's shot was refused")
}

test "the computer knocks in a puck that's on the rim" {
  game = Game(patched(["55555.", "55555.", "55555."]), [puck_at(0, 4, 1), puck_at(1, 1, 1)], :gold)
  expect after_choice(game, :sharp, each(0..4)).outcome() == :won(:gold)
}

test "the computer cuts a neck, when that's the way to drop two pucks" {
  floor = patched(["5555555", "5..2...", "5.9999.", "5......"])
  game = Game(floor, [puck_at(0, 2, 2), puck_at(2, 5, 2), puck_at(1, 3, 1)], :gold)
  expect after_choice(game, :sharp, each(0..4)).outcome() == :won(:gold)
}

test "at every level, the computer leaves a marked tile, and lets the tremor take its rival" {
  pucks = [puck_at(0, 5, 4), puck_at(1, 5, 6)]
  game = Game(Arena.flagstones.opening(:gold).floor, pucks, :gold, countdown: 1)
  expect after_choice(game, each(Level.all), each(0..4)).outcome() == :won(:gold)
}

test "the computer scores a shot by what's left after its tremor" {
  pucks = [puck_at(0, 9, 9), puck_at(1, 3, 0)]
  onto_the_rim = Shot { puck: 1, heading: 90, power: 5 }
  expect score(Game(patched(["55555."]), pucks, :gold, countdown: 1), onto_the_rim) == -1000.0
  expect score(Game(patched(["55555."]), pucks, :gold, countdown: 2), onto_the_rim) > -100.0
}

test "whole games end, and the ruthless level beats the gentle one" {
  set_time_limit(120s)
  var wins = 0
  for seed in 0..4 {
    var game = Arena.well.opening(:red), shots = 0
    while game.outcome() is none {
      game =
        after_choice(game, if game.turn == :red { :gentle } else { :ruthless }, seed * 100 + shots)
      shots += 1
      expect shots < 60
    }

    if game.outcome() == :won(:gold) { wins += 1 }
  }

  expect wins >= 3
}
