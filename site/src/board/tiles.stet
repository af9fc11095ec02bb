// Draws the floor.
import ../rules/floor { Floor, Strength }
import ../rules/grid { Cell, cell_count, neighbors }
import ../rules/puck { center_of }
import ../rules/vector { Vector }
import ./scale { moved_to_cell, point }

pub view Tiles(floor: Floor) {
  <g class="tiles">
    for cell, tile in floor.tiles key cell {
      if tile is some(strength) { <Tile cell={cell} strength={strength}/> }
    }
  </g>
  <path class="rim glow" d={rim_outline(floor)}/>
  <path class="rim" d={rim_outline(floor)}/>
}

// A tile's side hangs down behind the next row, and so only shows above a hole.
pub view Tile(cell: Cell, strength: Strength) {
  <g class="tile" data-cell={cell} data-strength={strength} transform={moved_to_cell(cell)}>
    <rect class="side" x="-30" y="0" width="60" height="43"/>
    <rect class="grout" x="-30.3" y="-30.3" width="60.6" height="60.6"/>
    <rect class="face" x="-28.5" y="-28.5" width="57" height="57" rx="5"/>
    <rect class="glaze" x="-28.5" y="-28.5" width="57" height="57" rx="5"/>
    if strength <= 3 {
      <path class="cracks" d={cracks(strength)} transform="rotate({cell * cell / 3 % 4 * 90})"/>
    }
    <text y="8">"{strength}"</text>
  </g>
}

// The cracks come in from the edges, and leave the number clear.
table cracks(strength: Strength) -> Str {
  3    => "M-28 -12l8 2l4 -5"
  2    => "M-28 -12l8 2l4 -5l5 1M-20 -10l1 7M13 28l-2 -7l6 -5l-1 -5"
  else => "M-28 -12l8 2l4 -5l5 1M-20 -10l1 7l4 3M13 28l-2 -7l6 -5l-1 -5l-4 -3M17 16l11 2M9 -28l3 8l6 2l-3 8M18 -18l10 -3M-17 28l3 -9l5 -4M-14 19l-9 -3"
}

// A line along each edge that has a tile on one side and a hole on the other.
fn rim_outline(floor: Floor) -> Text {
  var outline = ""
  for cell in 0..cell_count {
    if floor.has_tile(cell) { continue }
    for other in neighbors(cell) {
      if not floor.has_tile(other) { continue }
      outward = (center_of(other) - center_of(cell)) * 0.5
      middle = center_of(cell) + outward
      along = Vector { x: -outward.y, y: outward.x }
      outline.add("M{point(middle - along)}L{point(middle + along)}")
    }
  }

  outline
}
