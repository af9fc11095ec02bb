// Writes a tile's number again, on top, where a puck or a mark reaches over it from another tile.
import ../aim
import ../input/floor_presses
import ../rules/grid { Cell }
import ../rules/puck { center_of }
import ../rules/vector { Vector }
import ../scene { Scene }
import ./guide { Number }
import ./scale { tile_size }

// A circle that holds something that's drawn. Its radius is in the picture's units, as these are.
data Cover { center: Vector, radius: F64 }

const number_half_size = Vector { x: 9.0, y: 10.0 }
const puck_with_shadow = 29.5
const ring_at_widest = 47.0
const ghost = 23.0
const arrow = 15.5
const arrow_offset = 34.0
const grip = 20.5

pub view CoveredNumbers(scene: Scene) {
  covers = covers_in(scene)

  for cell, _ in scene.floor.tiles key cell {
    if covers.any(cover => cover.reaches(cell)) and not is_left_covered(cell, scene) {
      <Number cell={cell} floor={scene.floor}/>
    }
  }
}

fn covers_in(scene: Scene) -> List<Cover> {
  var covers = scene.pucks.map(puck => Cover { center: puck.position, radius: puck_with_shadow })
  if aim.puck is some(picked) {
    covers.push(Cover { center: picked.position, radius: ring_at_widest })
  }

  if aim.forecast is some(forecast) {
    covers.push(Cover { center: forecast.end, radius: ghost })
    if forecast.ending is :hits(place, direction) {
      covers.push(Cover { center: place + direction * (arrow_offset / tile_size), radius: arrow })
    }
  }

  covers
}

// A puck shows its own tile's number on its cap, and a band's grip has the power written on it.
fn is_left_covered(cell: Cell, scene: Scene) -> Bool {
  if scene.pucks.any(puck => puck.cell() == cell) { return true }
  pull = floor_presses.pull else return false
  pull.shot() is not none
    and Cover { center: pull.anchor + pull.stretch(), radius: grip }.reaches(cell)
}

fn Cover.reaches(self, cell: Cell) -> Bool {
  offset = (center_of(cell) - @center) * tile_size
  gap = Vector {
    x: max(offset.x.abs() - number_half_size.x, 0.0),
    y: max(offset.y.abs() - number_half_size.y, 0.0),
  }

  gap.length() < @radius
}
