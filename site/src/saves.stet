// What the browser keeps between visits. A game is kept as its moves, and played through again when
// the page opens, so nothing in storage can make a position that breaks the rules.
import json { Json }
import storage
import ./rules/round { Round }
import ./rules/saved_move { SavedMove }
import ./rules/saved_setup { SavedDuel, SavedSetup }
import ./rules/trick { Trick }

data Saved {
  setup: SavedSetup = :duel(SavedDuel {}),
  moves: List<SavedMove> = [],
  last_duel: SavedDuel = SavedDuel {},
  solved: List<Trick> = [],
  is_muted: Bool = false,
  seed: Int = 0,
}

Saved is Json { moves as "shots" }

// The part of a save that a tab has to follow, if another tab changes it.
data SavedGame { setup: SavedSetup, moves: List<SavedMove>, seed: Int }

fn Saved.game(self) -> SavedGame { SavedGame { setup: @setup, moves: @moves, seed: @seed } }

const first_visit = Saved { setup: :duel(SavedDuel { has_tremors: true }) }

live saved = storage.slot("the-hole-keeps-growing", first_visit, on.outside_change: check_game())

// The saved game, as this tab last read or wrote it.
var known_game = @saved.value.game()

// This settles the computer's next shot. It's saved along with the position, before any tab starts
// to think, so they all come to the same shot, however often they're reloaded.
pub live computers_seed = @known_game.seed

// Whether another tab has saved a game since then.
pub var is_behind = false

// Another tab's change to the sound is no reason to drop this tab's game, and nor is a lost save.
fn check_game() {
  @is_behind = @saved.found is some(found) and found.game() != @known_game
}

fn note_game() {
  @known_game = @saved.value.game()
  @is_behind = false
}

// A tab that the browser has put to sleep doesn't hear of the others' saves.
task read_on_waking {
  loop {
    await Window.wait_for(["focus", "visibilitychange"])
    @saved.read_again()
  }
}

// The choices that the next new game starts from.
pub live last_duel = @saved.value.last_duel.choices()

pub live solved = @saved.value.solved
pub live is_muted = @saved.value.is_muted

pub fn toggle_sound() { @saved.change(it => it.is_muted = not it.is_muted) }

pub fn round() -> Round {
  Round.replayed(@saved.value.setup.setup(), @saved.value.moves)
}

pub fn catch_up() -> Round {
  note_game()
  round()
}

// A new game replaces whatever is saved. One that has moves is refused if this tab is behind, since
// it would erase what another tab has played.
pub fn keep(latest: Round, is_newly_chosen: Bool = false) -> Bool {
  @saved.read_again()
  if @is_behind and not latest.reports.is_empty() { return false }

  // A round that wasn't just chosen is the known game or its rematch, and is as old as that.
  predates_tremors = not is_newly_chosen and @known_game.setup.predates_tremors()
  setup = SavedSetup(latest.setup, predates_tremors)
  seed = Random.below(1_000_000)
  @saved.change(it => {
    it.setup = setup
    it.moves = latest.saved_moves()
    it.seed = seed
    if setup is :duel(duel) { it.last_duel = SavedDuel { ..duel, first: :red } }
    if latest.solved_trick() is some(trick) and not it.solved.has(trick) { it.solved.push(trick) }
  })

  note_game()
  true
}
