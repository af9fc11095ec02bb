// What the browser keeps between visits. A game is kept as its shots, and played through again when
// the page opens, so nothing in storage can make a position that breaks the rules.
import json { Json }
import storage
import ./rules/round { Duel, Round, Setup }
import ./rules/saved_shot { SavedShot }
import ./rules/trick { Trick }

data Saved {
  setup: Setup = :duel(Duel {}),
  shots: List<SavedShot> = [],
  last_duel: Duel = Duel {},
  solved: List<Trick> = [],
  is_muted: Bool = false,
}

Saved is Json

live saved = storage.slot("the-hole-keeps-growing", Saved {})

// The choices that the next new game starts from.
pub live last_duel = @saved.value.last_duel
pub live solved = @saved.value.solved
pub live is_muted = @saved.value.is_muted

pub fn toggle_sound() { @saved.change(it => it.is_muted = not it.is_muted) }

pub fn round() -> Round { Round.replayed(@saved.value.setup, @saved.value.shots) }

pub fn keep(latest: Round) {
  @saved.change(it => {
    it.setup = latest.setup
    it.shots = latest.saved_shots()
    if latest.setup is :duel(duel) { it.last_duel = Duel { ..duel, first: :red } }
    if latest.solved_trick() is some(trick) and not it.solved.has(trick) { it.solved.push(trick) }
  })
}
