// Draws the pucks.
import ../rules/floor { Strength }
import ../rules/puck { Puck, center_of, radius }
import ./scale { moved_to, tile_size }

const size = radius * tile_size

// A puck hides its tile's number, so it shows that `strength` on its own cap. With no tile, it
// tips into the middle of the gap and falls.
pub view Piece(puck: Puck, strength: Strength?, spots: Int = 0) {
  drift = (center_of(puck.cell()) - puck.position) * tile_size

  <g class="puck" data-id={puck.id} data-team={puck.team.name} transform={moved_to(puck.position)}>
    <g
      class.sinking={strength is none}
      style.translate={if strength is none { "{drift.x}px {drift.y}px" } else { "0px 0px" }}
    >
      <circle class="shadow" cx="1.5" cy="5" r={size + 1.0}/>
      <circle class="edge" cy="2.5" r={size}/>
      <circle class="body" r={size}/>
      <circle class="band" r="17.5" pathLength="24"/>
      <circle class="cap" r="13"/>
      <Spots count={spots}/>
      if strength is some(number) { <text y="6.3">"{number}"</text> }
    </g>
  </g>
}

// These match a puck with its button in the picker. They keep to the ring around the cap, so they
// hide nothing, and can't be taken for a tile's number.
pub view Spots(count: Int) {
  for i in 0..count {
    <circle class="spot" cy="-17" r="5.2" transform="rotate({i * 360 / count})"/>
  }
}

// Marks the puck that's about to be shot.
pub view Halo(puck: Puck) {
  <g data-team={puck.team.name} transform={moved_to(puck.position)}>
    <circle class="halo" cy="1" r={size + 6.0}/>
    <circle class="halo pulse" cy="1" r={size + 6.0}/>
  </g>
}
