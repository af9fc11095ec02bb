// A game's setup as it's saved. This differs from a Setup in just one way: a duel that was saved
// before there were tremors doesn't say whether it has them.
import json { Json }
import ./arena { Arena }
import ./computer { Level }
import ./puck { Team }
import ./round { Duel, Setup }
import ./trick { Trick }

pub data SavedDuel {
  arena: Arena = :well,
  computer: Level? = :gentle,
  first: Team = :red,
  has_tremors: Bool? = none,
}

SavedDuel is Json

pub type SavedSetup = duel(SavedDuel) | trick(Trick)
SavedSetup is Json

// A duel that predates tremors goes on saying nothing of them, so that it's never taken for a
// choice.
pub fn SavedSetup.new(setup: Setup, predates_tremors: Bool) -> SavedSetup {
  claim result.setup() == setup

  match setup {
    :duel(duel) => :duel(SavedDuel {
      arena: duel.arena,
      computer: duel.computer,
      first: duel.first,
      has_tremors: if predates_tremors and not duel.has_tremors { none } else { duel.has_tremors },
    })
    :trick(trick) => :trick(trick)
  }
}

pub fn SavedSetup.predates_tremors(self) -> Bool {
  self is :duel(duel) and duel.has_tremors is none
}

// A duel that predates tremors plays on without them.
pub fn SavedSetup.setup(self) -> Setup {
  match self {
    :duel(duel) => :duel(duel.read(tremors_if_unsaid: false))
    :trick(trick) => :trick(trick)
  }
}

// As the choices for a new game, it has tremors until someone has chosen.
pub fn SavedDuel.choices(self) -> Duel { @read(tremors_if_unsaid: true) }

fn SavedDuel.read(self, tremors_if_unsaid: Bool) -> Duel {
  Duel {
    arena: @arena,
    computer: @computer,
    first: @first,
    has_tremors: @has_tremors else tremors_if_unsaid,
  }
}
