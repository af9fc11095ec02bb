// Acts out a pull beside the puck, until the player first does something. It keeps to the lines
// between the tiles, where there are no numbers.
import ../rules/grid { side }
import ../rules/puck { Puck }
import ../rules/vector { Vector }
import ./scale { moved_to, tile_size }

// The words lie along the top of the last row, since no floor opens with a puck next to that line.
const words_line = F64(side - 1)

pub view Coach(puck: Puck) {
  corner = puck.position + Vector { x: -0.5, y: 0.5 }
  drop = (words_line - corner.y) * tile_size

  <g class="coach" transform={moved_to(corner)}>
    <path class="way" d="M-4 4V{drop + 8.0}h-8l12 18l12 -18h-8V4Z"/>
    <circle class="finger" cy="15" r="11"/>
    <g transform="translate(20 {drop})">
      <rect y="-12" width="224" height="24" rx="12"/>
      <text x="112" y="6">"Pull back, then let go"</text>
    </g>
  </g>
}
