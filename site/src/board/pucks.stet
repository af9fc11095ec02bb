// Draws the pucks.
import ../rules/floor { Floor }
import ../rules/puck { Puck, radius }
import ./scale { moved_to, tile_size }

const size = radius * tile_size

// A puck hides its tile's number, so it shows that number on its own cap.
pub view Piece(puck: Puck, floor: Floor) {
  strength = floor.tiles[puck.cell()]

  <g class="puck" data-id={puck.id} data-team={puck.team.name} transform={moved_to(puck.position)}>
    <circle class="shadow" cx="1.5" cy="5" r={size + 1.0}/>
    <circle class="edge" cy="2.5" r={size}/>
    <circle class="body" r={size}/>
    <circle class="band" r="17.5" pathLength="24"/>
    <circle class="cap" r="13"/>
    if strength is some(number) { <text y="6.3">"{number}"</text> }
  </g>
}
