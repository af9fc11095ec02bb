// Draws the traces that a shot leaves for a moment, and the tiles as they fall.
import ../scene { LooseTile, Scene }
import ./pucks { Piece }
import ./scale { moved_to, moved_to_cell, point }
import ./tiles { Tile }

// A streak reaches back to where its puck was this many seconds ago.
const streak_seconds = 0.06

const shards = [
  "M-28 -28H4L-3 -2L-28 7Z",
  "M4 -28H28V-5L-3 -2Z",
  "M28 -5V28H-8L-3 -2Z",
  "M-8 28H-28V7L-3 -2Z",
]

// This goes beneath the floor that's still standing.
pub view Falling(scene: Scene) {
  for tile in scene.crumbled { <Shards tile={tile}/> }
  if not scene.island.is_empty() {
    <g class="island">
      for tile in scene.island { <Tile cell={tile.cell} strength={tile.strength}/> }
      for puck in scene.castaways {
        <Piece
          puck={puck}
          strength={scene.island.first_where(tile => tile.cell == puck.cell())?.strength}
        />
      }
    </g>
  }
}

view Shards(tile: LooseTile) {
  <g class="shards" transform="{moved_to_cell(tile.cell)} rotate({tile.cell % 4 * 90})">
    for i, outline in shards key i { <path d={outline}/> }
  </g>
}

pub view Traces(scene: Scene) {
  for i, cell in scene.crossings key i {
    <rect
      class="scuff"
      x="-28.5"
      y="-28.5"
      width="57"
      height="57"
      rx="5"
      transform={moved_to_cell(cell)}
    />
  }

  for streak in scene.streaks {
    head = streak.puck.position
    <path
      class="streak"
      data-team={streak.puck.team.name}
      d="M{point(head)}L{point(head - streak.velocity * streak_seconds)}"
    />
  }

  for i, bump in scene.bumps key i {
    <g transform={moved_to(bump.place)}><circle class="bump" r={20.0 + 3.0 * bump.speed}/></g>
  }
}
