// Warns of a tremor, by the count on the wall and the marks on the tiles.
import ../rules/grid { Cell }
import ../session
import ./scale { moved_to_cell }

// It sits on the wall, so that it's in sight whenever the floor is.
pub view Count() {
  count = if session.round.is_over() { none } else { session.game.countdown }

  if count is some(shots) {
    <p class="count" class.due={shots == 1}>
      if session.is_tremor { "Tremor!" } else { "Tremor in {shots.with_noun("shot", "shots")}" }
    </p>
  }

  // A screen reader only hears of changes to a region that's already there.
  <p id="tremor-warning" class="sr-only" aria-live="polite">
    if count == 1 {
      "Unless this shot costs a puck, a tremor will take every tile on a hole's rim."
    }
  </p>
}

// A wedge in each corner leaves the number clear, and still shows around a puck.
pub view MarkedTiles(cells: [Cell]) {
  for cell in cells key cell {
    <g class="marked" data-cell={cell} transform={moved_to_cell(cell)}>
      for turn in 0..4 {
        <path d="M-28 -28h17l-17 17Z" transform="rotate({turn * 90})"/>
      }
    </g>
  }
}
