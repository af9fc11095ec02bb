// One game from its start, with a report of each shot.
import json { Json }
import ./arena { Arena }
import ./computer { Level }
import ./game { Game }
import ./puck { Team }
import ./slide { Shot }
import ./trick { Trick }

// The computer, if there is one, plays Gold.
pub data Duel { arena: Arena = :well, computer: Level? = :gentle, first: Team = :red }
Duel is Json

pub type Setup = duel(Duel) | trick(Trick)
Setup is Json

// In a duel, the players take it in turns to go first.
pub fn Setup.rematch(self) -> Setup {
  match self {
    :duel(duel) => :duel(Duel { ..duel, first: duel.first.rival() })
    :trick(_) => self
  }
}

// What a shot brought down: the tiles that crumbled, those that dropped as islands, and pucks.
pub data Report {
  shot: Shot,
  team: Team,
  crumbled: Int,
  cut_off: Int,
  red_lost: Int,
  gold_lost: Int,
}

pub fn Report.lost_by(self, team: Team) -> Int {
  if team == :red { @red_lost } else { @gold_lost }
}

pub type Round {
  pub readonly setup: Setup,
  pub readonly game: Game,
  pub readonly reports: List<Report>,
}

pub fn Round.new(setup: Setup) -> Round {
  game = match setup {
    :duel(duel) => duel.arena.opening(duel.first)
    :trick(trick) => trick.opening()
  }

  Round { setup, game, reports: [] }
}

// The round after as many of these shots as are allowed.
pub fn Round.replayed(setup: Setup, shots: [Shot]) -> Round {
  var round = Round(setup)
  for shot in shots { round = round.after(shot) else break }
  round
}

// A trick is over after its one shot, whether or not that won.
pub fn Round.is_over(self) -> Bool {
  @game.outcome() is not none or (@setup is :trick(_) and not @reports.is_empty())
}

pub fn Round.has_human_winner(self) -> Bool {
  :won(team) = @game.outcome() else return false
  team == :red or (@setup is :duel(duel) and duel.computer is none)
}

pub fn Round.solved_trick(self) -> Trick? {
  if @setup is :trick(trick) and @game.outcome() == :won(:red) { trick } else { none }
}

// The level that's to take the next shot, if that's the computer's to take.
pub fn Round.computer_to_play(self) -> Level? {
  if @setup is :duel(duel) and @game.turn == :gold and not @is_over() {
    duel.computer
  } else {
    none
  }
}

// This is none if the shot isn't allowed.
pub fn Round.after(self, shot: Shot) -> Round? {
  claim if @is_over() { result is none }
  claim if result is some(round) {
    round.game.turn != @game.turn and round.reports.size == @reports.size + 1
  }

  if @is_over() { return none }
  next = try @game.after(shot)
  falls = @game.slide(shot).finished().worn_floor().falls()
  report = Report {
    shot,
    team: @game.turn,
    crumbled: falls.count(fall => fall.cause != :cut_off),
    cut_off: falls.count(fall => fall.cause == :cut_off),
    red_lost: @game.count(:red) - next.count(:red),
    gold_lost: @game.count(:gold) - next.count(:gold),
  }

  Round { setup: @setup, game: next, reports: copy @reports + [report] }
}
