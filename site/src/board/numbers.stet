// Writes a tile's number again, on top, where a puck or the guide reaches over it.
import ../aim
import ../input/floor_presses
import ../rules/grid { Cell }
import ../scene { Scene }
import ./guide { Number, guide_covers }
import ./pucks { halo_cover, piece_cover }
import ./sling { grip_cover }

pub view CoveredNumbers(scene: Scene) {
  for cell in covered_cells(scene) key cell { <Number cell={cell} floor={scene.floor}/> }
}

// The tiles whose numbers have to go on top of everything, once the pucks have stopped.
fn covered_cells(scene: Scene) -> List<Cell> {
  if not scene.have_pucks_stopped() { return [] }

  var covers = scene.pucks.map(piece_cover)
  if aim.puck is some(picked) { covers.push(halo_cover(picked)) }
  if aim.forecast is some(forecast) { covers += guide_covers(forecast) }

  var covered = List<Cell>()
  for cell, _ in scene.floor.tiles {
    if covers.any(cover => cover.reaches_number(cell)) and not is_left_covered(cell, scene) {
      covered.push(cell)
    }
  }

  covered
}

// A puck shows its own tile's number on its cap, and a band's grip has the power written on it.
fn is_left_covered(cell: Cell, scene: Scene) -> Bool {
  if scene.pucks.any(puck => puck.cell() == cell) { return true }
  pull = floor_presses.pull else return false
  grip_cover(pull) is some(grip) and grip.reaches_number(cell)
}
