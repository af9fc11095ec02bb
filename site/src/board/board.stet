// The picture of the game.
import ../aim
import ../session
import ./guide { Guide }
import ./pucks { Piece }
import ./room { Depths, Paints, Wall }
import ./scale { picture_size, wall_width }
import ./tiles { Tiles }
import ./wreckage { Falling, Marks }

pub view Board() {
  <svg
    id="board"
    viewBox="{-wall_width} {-wall_width} {picture_size} {picture_size}"
    role="img"
    aria-label="The floor"
  >
    <Paints/>
    <Depths/>
    <Falling scene={session.scene}/>
    <Tiles floor={session.scene.floor}/>
    <Wall/>
    <Marks scene={session.scene}/>
    if aim.forecast is some(forecast) { <Guide forecast={forecast}/> }
    for puck in session.scene.pucks {
      <Piece puck={puck} strength={session.scene.floor.tiles[puck.cell()]}/>
    }
  </svg>
}
