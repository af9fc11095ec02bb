// Keeps the tiles' numbers readable, by writing them again above whatever would hide them.
import ../aim
import ../input/floor_presses
import ../rules/floor { Floor }
import ../rules/forecast { Forecast }
import ../rules/grid { Cell }
import ../rules/puck { cell_under }
import ../scene { Scene }
import ./guide { Guide, guide_covers }
import ./pucks { halo_cover, piece_cover }
import ./scale { moved_to_cell }
import ./sling { grip_cover }

// Draws any guide, and then the children, which are the pucks and all that goes with them. The
// numbers go in between, and those of the `covered` tiles go on top.
pub view Overlay(floor: Floor, forecast: Forecast?, covered: [Cell] = [], children: view()) {
  if forecast is some(shown) {
    // The line and the stripes would hide these.
    <Guide forecast={shown}>
      for cell in Set.of(shown.crossed + shown.doomed) key cell {
        <Number cell={cell} floor={floor}/>
      }
    </Guide>

    // Like a puck, the ghost always shows the number of its tile.
    ghost_cell = cell_under(shown.end)
    if not covered.has(ghost_cell) { <Number cell={ghost_cell} floor={floor}/> }
  }

  children()
  for cell in covered key cell { <Number cell={cell} floor={floor}/> }
}

view Number(cell: Cell, floor: Floor) {
  if floor.tiles[cell] is some(strength) {
    <text y="8" transform={moved_to_cell(cell)}>"{strength}"</text>
  }
}

// The tiles whose numbers a puck, its ring or the guide reaches over, once the pucks have stopped.
pub fn covered_cells(scene: Scene) -> List<Cell> {
  if not scene.have_pucks_stopped() { return [] }

  var covers = scene.pucks.map(piece_cover)
  if aim.puck is some(picked) { covers.push(halo_cover(picked)) }
  if aim.forecast is some(forecast) { covers += guide_covers(forecast) }

  var covered = List<Cell>()
  for cell, _ in scene.floor.tiles {
    if covers.any(cover => cover.reaches_number(cell)) and not is_left_covered(cell, scene) {
      covered.push(cell)
    }
  }

  covered
}

// A puck shows its own tile's number on its cap, and a band's grip has the power written on it.
fn is_left_covered(cell: Cell, scene: Scene) -> Bool {
  if scene.pucks.any(puck => puck.cell() == cell) { return true }
  pull = floor_presses.pull else return false
  grip_cover(pull) is some(grip) and grip.reaches_number(cell)
}
