import widgets/dialog { Dialog }
import ../rules/arena { Arena }
import ../rules/computer { Level }
import ../saves
import ../session
import ./thumbnail { Thumbnail }

pub view NewGame(on.close) {
  var duel = saves.last_duel

  <Dialog aria-label="New game" on.close={on.close()}>
    <h2>"New game"</h2>
    <h3>"Red plays against"</h3>
    <div class="rivals" role="group" aria-label="Rival">
      for level in Level.all {
        <button
          class="choice"
          aria-label={level.label}
          aria-pressed={@duel.computer == level}
          on.click={@duel.computer = level}
        >
          <b>{level.label}</b>
          <small>"Computer"</small>
        </button>
      }
      <button
        class="choice"
        aria-label="A friend"
        aria-pressed={@duel.computer is none}
        on.click={@duel.computer = none}
      >
        <b>"A friend"</b>
        <small>"On this screen"</small>
      </button>
    </div>
    <h3>"On the floor"</h3>
    <div class="arenas" role="group" aria-label="Floor">
      for arena in Arena.all {
        <button
          class="choice"
          aria-label={arena.label}
          aria-pressed={@duel.arena == arena}
          on.click={@duel.arena = arena}
        >
          <Thumbnail game={arena.opening(:red)}/>
          <b>{arena.label}</b>
          <small>{arena.blurb}</small>
        </button>
      }
    </div>
    <label class="tremors">
      <input
        type="checkbox"
        role="switch"
        aria-label="Tremors"
        aria-describedby="about-tremors"
        checked={@duel.has_tremors}
        on.change={@duel.has_tremors = checked}
      />
      <b>"Tremors"</b>
      <small id="about-tremors">"Five shots in a row with no puck lost, and the rim falls."</small>
    </label>
    <footer>
      if session.is_under_way { <small>"This ends the game that you're playing."</small> }
      <button on.click={on.close()}>"Cancel"</button>
      <button
        class="primary"
        autofocus
        on.click={
          on.close()
          session.start(:duel(@duel))
        }
      >
        "Start"
      </button>
    </footer>
  </Dialog>
}
