// One game from its start, with a report of each shot.
import ./arena { Arena }
import ./computer { Level }
import ./game { Aftermath, Game, Move, the_end_comes_closer }
import ./puck { Team }
import ./saved_move { SavedMove }
import ./trick { Trick }

part proofs/round

// The computer, if there is one, plays Gold.
pub data Duel { arena: Arena, computer: Level?, first: Team, has_tremors: Bool }

pub type Setup = duel(Duel) | trick(Trick)

pub fn Setup.opening(self) -> Game {
  match self {
    :duel(duel) => duel.arena.opening(duel.first, has_tremors: duel.has_tremors)
    :trick(trick) => trick.opening()
  }
}

// In a duel, the players take it in turns to go first.
pub fn Setup.rematch(self) -> Setup {
  match self {
    :duel(duel) => :duel(Duel { ..duel, first: duel.first.rival() })
    :trick(_) => self
  }
}

// Only a person can pass, and only in a duel.
pub fn Setup.lets_pass(self, team: Team) -> Bool {
  self is :duel(duel) and (team == :red or duel.computer is none)
}

// What a move brought down: the tiles that crumbled, those that dropped as islands, all that its
// tremor took if it had one, and the pucks that were lost to either.
pub data Report {
  move: Move,
  team: Team,
  crumbled: Int,
  cut_off: Int,
  tremor: Int?,
  red_lost: Int,
  gold_lost: Int,
}

fn Report.new(before: Game, move: Move, aftermath: Aftermath, after: Game) -> Report {
  falls = aftermath.shot_falls()
  Report {
    move,
    team: before.turn,
    crumbled: falls.count(fall => fall.cause != :cut_off),
    cut_off: falls.count(fall => fall.cause == :cut_off),
    tremor: aftermath.tremor_falls()?.size,
    red_lost: before.count(:red) - after.count(:red),
    gold_lost: before.count(:gold) - after.count(:gold),
  }
}

pub fn Report.lost_by(self, team: Team) -> Int {
  if team == :red { @red_lost } else { @gold_lost }
}

pub type Round {
  pub readonly setup: Setup,
  pub readonly game: Game,
  pub readonly reports: List<Report>,
}
  // The game is always the one that the moves so far lead to.
  claim identical(played(@setup, @reports.map(report => report.move)), some(@game))
  claim @setup is :duel(_) or @reports.size <= 1

  // There's a count just in a duel that has tremors, and such a duel is over within 80 shots.
  claim (@game.countdown is not none) == (@setup is :duel(duel) and duel.has_tremors)
  claim if @game.countdown is not none {
    @reports.size <= 80
      and (@game.outcome() is not none
        or (@reports.size < 80 and @game.ends_within(80 - @reports.size)))
  }

// The game after all of these moves, or none if one of them isn't allowed.
pub spec fn played(setup: Setup, moves: [Move]) -> Game? {
  last = moves.last() else return opened(setup)
  game = try played(setup, moves[..moves.size - 1])
  if last is :pass and not setup.lets_pass(game.turn) { return none }
  game.after(last)
}

// To a proof, this is none if the opening's picture can't be read, so it needn't read them all.
fn opened(setup: Setup) -> Game? { setup.opening() }

pub fn Round.new(setup: Setup) -> Round {
  claim result.setup == setup and result.reports.is_empty()

  game = setup.opening()

  // The 80 shots are counted from a hole in the middle.
  prove game.countdown is none or game.has_hole_out_to(0)
  Round { setup, game, reports: [] }
}

pub fn Round.saved_moves(self) -> List<SavedMove> { @reports.map(report => SavedMove(report.move)) }

// The round after as many of these moves as are allowed.
pub fn Round.replayed(setup: Setup, saved: [SavedMove]) -> Round {
  // Replaying what any round saved gives that round's game, with none of its moves taken back.
  claim every kept: Round {
    if kept.setup == setup and kept.saved_moves() == saved {
      identical(result.game, kept.game)
        and result.setup == setup
        and result.reports.size == kept.reports.size
    }
  }

  moves = saved.map(it => it.move())
  var round = Round(setup)
  for done, move in moves {
    invariant round.setup == setup and round.reports.map(report => report.move) == moves[..done]

    proof refusal_is_final(setup, moves, done + 1)
    round = round.after(move) else break
  }

  round
}

pub spec fn Round.has_used_its_one_shot(self) -> Bool {
  @setup is not :duel(_) and @reports.size >= 1
}

// A trick is over after its one shot, whether or not that won.
pub fn Round.is_over(self) -> Bool {
  claim result
    == (@has_used_its_one_shot() or any team: Team {
      every puck in @game.pucks { puck.team == team }
    })

  @game.outcome() is not none or (@setup is :trick(_) and not @reports.is_empty())
}

pub fn Round.has_human_winner(self) -> Bool {
  :won(team) = @game.outcome() else return false
  team == :red or (@setup is :duel(duel) and duel.computer is none)
}

pub fn Round.solved_trick(self) -> Trick? {
  claim every trick: Trick {
    (result == trick)
      == (@setup == :trick(trick)
        and @game.pucks.size > 0
        and every puck in @game.pucks { puck.team == :red })
  }

  if @setup is :trick(trick) and @game.outcome() == :won(:red) { trick } else { none }
}

// The level that's to take the next shot, if that's the computer's to take.
pub fn Round.computer_to_play(self) -> Level? {
  claim every level: Level {
    (result == level)
      == (@game.turn != :red
        and not @is_over()
        and @setup is :duel(duel)
        and duel.computer == level)
  }

  if @setup is :duel(duel) and @game.turn == :gold and not @is_over() {
    duel.computer
  } else {
    none
  }
}

// This is none if the move isn't allowed.
pub fn Round.after(self, move: Move) -> Round? {
  claim if @is_over() { result is none }

  // A round takes every shot that the game allows, and every pass by a person in a duel. Its next
  // game is the one that the rules give.
  claim if move is :shot(shot) {
    (result is not none)
      == (not @has_used_its_one_shot()
        and (any puck in @game.pucks { puck.id == shot.puck and puck.team == @game.turn })
        and any puck in @game.pucks { puck.team != @game.turn })
  }

  claim if move is :pass {
    (result is not none) == (@setup is :duel(_) and not @is_over() and @computer_to_play() is none)
  }

  claim if result is some(round) {
    identical(some(round.game), @game.after(move)) and round.setup == @setup
  }

  claim if result is some(round) {
    round.game.turn != @game.turn and round.reports.size == @reports.size + 1
  }

  // The list of shots gains this one, with the tiles and the pucks that it really took.
  claim if result is some(round) {
    round.reports[..@reports.size] == @reports
      and round.reports.last() is some(report)
      and report.move == move
      and report.team == @game.turn
      and report.tremor == @game.tremor(move)?.size
      and report.crumbled + report.cut_off + (report.tremor else 0)
        == @game.floor.tile_count() - round.game.floor.tile_count()
      and every team: Team {
        report.lost_by(team) == @game.count(team) - round.game.count(team)
      }
  }

  if @is_over() or (move is :pass and not @setup.lets_pass(@game.turn)) { return none }
  aftermath = try @game.aftermath(move)
  next = aftermath.next_game()
  report = Report(@game, move, aftermath, next)

  if @game.countdown is not none {
    proof the_end_comes_closer(@game, move, next, 80 - @reports.size)
  }

  reports = copy @reports + [report]
  prove reports.map(it => it.move) == @reports.map(it => it.move) + [move]
  Round { setup: @setup, game: next, reports }
}
