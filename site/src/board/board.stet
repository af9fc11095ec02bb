// The picture of the game.
import ../session
import ./pucks { Piece }
import ./room { Depths, Paints, Wall }
import ./scale { picture_size, wall_width }
import ./tiles { Tiles }

pub view Board() {
  <svg
    id="board"
    viewBox="{-wall_width} {-wall_width} {picture_size} {picture_size}"
    role="img"
    aria-label="The floor"
    data-team={session.game.turn.name}
  >
    <Paints/>
    <Depths/>
    <Tiles floor={session.game.floor}/>
    <Wall/>
    for puck in session.game.pucks { <Piece puck={puck} floor={session.game.floor}/> }
  </svg>
}
