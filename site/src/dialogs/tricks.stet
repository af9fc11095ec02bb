import widgets/dialog { Dialog }
import ../rules/trick { Trick }
import ../saves
import ../session
import ./thumbnail { Thumbnail }

pub view Tricks(on.close) {
  <Dialog aria-label="Trick shots" on.close={on.close()}>
    <h2>"Trick shots"</h2>
    <p class="muted">"You have one shot to drop every gold puck, and stay standing."</p>
    <div class="tricks">
      for trick in Trick.all {
        <button
          class="choice"
          on.click={
            on.close()
            session.start(:trick(trick))
          }
        >
          <Thumbnail game={trick.opening()}/>
          <b>{trick.label}</b>
          <small class.solved={saves.solved.has(trick)}>
            if saves.solved.has(trick) { "✓ Solved" } else { "Not solved yet" }
          </small>
        </button>
      }
    </div>
    <footer>
      if session.is_under_way {
        <small>"Choosing one ends the game that you're playing."</small>
      }
      <button on.click={on.close()}>"Close"</button>
    </footer>
  </Dialog>
}
