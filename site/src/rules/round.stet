// One game from its start, with a report of each shot.
import ./arena { Arena }
import ./computer { Level }
import ./game { Game }
import ./puck { Team }
import ./slide { Shot }

// The computer, if there is one, plays Gold.
pub data Setup { arena: Arena = :well, computer: Level? = :gentle, first: Team = :red }

// The players take it in turns to go first.
pub fn Setup.rematch(self) -> Setup { Setup { ..self, first: @first.rival() } }

// What a shot brought down: the tiles that crumbled, those that dropped as islands, and pucks.
pub data Report {
  shot: Shot,
  team: Team,
  crumbled: Int,
  cut_off: Int,
  red_lost: Int,
  gold_lost: Int,
}

pub fn Report.lost_by(self, team: Team) -> Int {
  if team == :red { @red_lost } else { @gold_lost }
}

pub type Round {
  pub readonly setup: Setup,
  pub readonly game: Game,
  pub readonly reports: List<Report>,
}

pub fn Round.new(setup: Setup) -> Round {
  Round { setup, game: setup.arena.opening(setup.first), reports: [] }
}

// The level that's to take the next shot, if that's the computer's to take.
pub fn Round.computer_to_play(self) -> Level? {
  if @game.turn == :gold and @game.outcome() is none { @setup.computer } else { none }
}

// This is none if the shot isn't allowed.
pub fn Round.after(self, shot: Shot) -> Round? {
  next = try @game.after(shot)
  falls = @game.slide(shot).finished().worn_floor().falls()
  report = Report {
    shot,
    team: @game.turn,
    crumbled: falls.count(fall => fall.cause != :cut_off),
    cut_off: falls.count(fall => fall.cause == :cut_off),
    red_lost: @game.count(:red) - next.count(:red),
    gold_lost: @game.count(:gold) - next.count(:gold),
  }

  Round { setup: @setup, game: next, reports: @reports + [report] }
}
