// Draws the pucks.
import ../rules/floor { Strength }
import ../rules/puck { Puck, center_of, radius }
import ../rules/vector { Vector }
import ./cover { Cover }
import ./scale { moved_to, tile_size }

const size = radius * tile_size
const shadow_size = size + 1.0
const shadow_offset = Vector { x: 1.5, y: 5.0 }

const halo_size = size + 6.0
const halo_drop = 1.0
const halo_outline = 3.0
const pulse_growth = 1.5

// A puck hides its tile's number, so it shows that `strength` on its own cap. With no tile, it
// tips into the middle of the gap and falls.
pub view Piece(puck: Puck, strength: Strength?, spots: Int = 0) {
  drift = (center_of(puck.cell()) - puck.position) * tile_size

  <g class="puck" data-id={puck.id} data-team={puck.team.name} transform={moved_to(puck.position)}>
    <g
      class.sinking={strength is none}
      style.translate={if strength is none { "{drift.x}px {drift.y}px" } else { "0px 0px" }}
    >
      <circle class="shadow" cx={shadow_offset.x} cy={shadow_offset.y} r={shadow_size}/>
      <circle class="edge" cy="2.5" r={size}/>
      <circle class="body" r={size}/>
      <circle class="band" r="17.5" pathLength="24"/>
      <circle class="cap" r="13"/>
      <Spots count={spots}/>
      if strength is some(number) { <text y="6.3">"{number}"</text> }
    </g>
  </g>
}

// No part of a puck reaches as far as its shadow.
pub fn piece_cover(puck: Puck) -> Cover {
  Cover(puck.position, shadow_offset.length() + shadow_size)
}

// These match a puck with its button in the picker. They keep to the ring around the cap, so they
// hide nothing, and can't be taken for a tile's number.
pub view Spots(count: Int) {
  for i in 0..count {
    <circle class="spot" cy="-17" r="5.2" transform="rotate({i * 360 / count})"/>
  }
}

// Rings the puck that's about to be shot.
pub view Halo(puck: Puck) {
  <g data-team={puck.team.name} transform={moved_to(puck.position)} stroke-width={halo_outline}>
    <circle class="halo" cy={halo_drop} r={halo_size}/>
    <circle class="halo pulse" cy={halo_drop} r={halo_size} style.--growth={pulse_growth}/>
  </g>
}

pub fn halo_cover(puck: Puck) -> Cover {
  Cover(puck.position, (halo_drop + halo_size + halo_outline / 2.0) * pulse_growth)
}
