// The rules, with pictures that the game's own code works out.
import widgets/dialog { Dialog }
import widgets/shortcuts { Sheet }
import ../board/guide { Stripes }
import ../board/numbers { Overlay }
import ../board/omens { MarkedTiles }
import ../board/pucks { Piece }
import ../board/tiles { Tiles }
import ../input/keys
import ../rules/floor { patched }
import ../rules/forecast { Forecast }
import ../rules/game { Countdown, Game }
import ../rules/grid { Cell, cell_at }
import ../rules/puck { set_out }
import ../rules/slide { Power, Shot }

const all_commands = keys.floor_commands + keys.page_commands

pub view Help(on.close) {
  <Dialog aria-label="How to play" on.close={on.close()}>
    <h2 tabindex="-1" autofocus>"How to play"</h2>
    <p>
      "Pull one of your pucks back, and let go. To call a shot off, slide back to where you began. "
      "The last player with a puck wins, and if both lose their last in one turn, it's a draw."
    </p>
    <div class="lessons">
      <Lesson rows={["55555", "44444", "44344", "44444", "54444"]} gold={[]} power={15}>
        <b>"Slides wear the floor. "</b>
        "A tile loses 1 each time that a puck slides off it. The guide outlines the tiles in your path."
      </Lesson>
      <Lesson
        rows={["44.44", "33233", "44114", "44414", "44444"]}
        gold={[cell_at(3, 3)]}
        power={20}
      >
        <b>"The rim goes first. "</b>
        "When the pucks stop, each 0 crumbles, and so does any 1 that shares an edge with a hole. Striped tiles will fall."
      </Lesson>
      <Lesson
        rows={["44.44", "44244", "..6..", ".666.", "....."]}
        gold={[cell_at(1, 3), cell_at(3, 3)]}
        power={20}
      >
        <b>"Islands drop. "</b>
        "Every tile needs a path to the wall, from edge to edge. Cut the neck, and the rest goes with it."
      </Lesson>
      <Lesson
        rows={["44444", "44444", "44444", "44.44", "44444"]}
        gold={[cell_at(4, 4)]}
        power={5}
        countdown={1}
      >
        <b>"Tremors take the rim. "</b>
        "In a duel with tremors, the count above the floor runs down from 5, by one a shot. A lost puck puts it back to 5. "
        "At 1, each tile that shares an edge with a hole gets white corners. Unless that shot costs a puck, a tremor then takes them all, however strong. "
        "Cracks run and islands drop as usual, and the count starts again. You can turn tremors off in New game."
      </Lesson>
    </div>
    <p class="passing">
      <b>"You can pass. "</b>
      "In a duel, press Pass or the P key to hand over the turn without striking a puck or wearing a tile. "
      "It counts as your shot, so it runs the count down, and at 1 it brings the tremor."
    </p>
    <details>
      <summary>"Keys, for when the floor has the focus"</summary>
      <Sheet commands={all_commands}/>
    </details>
    <footer><button class="primary" on.click={on.close()}>"Got it"</button></footer>
  </Dialog>
}

// A corner of a floor, where Red is aiming along the second row.
view Lesson(
  rows: [Str],
  gold: [Cell],
  power: Power,
  countdown: Countdown? = none,
  children: view(),
) {
  game = Game(patched(rows), set_out([cell_at(0, 1)], gold), :red, countdown: countdown)
  forecast = Forecast(game, Shot { puck: 0, heading: 90, power })

  <figure>
    <svg viewBox="0 0 300 300" aria-hidden="true" data-team="red">
      <Tiles floor={game.floor}/>
      <Stripes forecast={forecast}/>
      <MarkedTiles cells={game.marked()}/>
      <Overlay floor={game.floor} forecast={forecast}>
        for puck in game.pucks {
          <Piece puck={puck} strength={game.floor.tiles[puck.cell()]}/>
        }
      </Overlay>
    </svg>
    <figcaption>children()</figcaption>
  </figure>
}
