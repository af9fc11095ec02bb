// The picture of the game.
import ../aim
import ../input/floor_presses
import ../input/keys
import ../rules/puck { Puck }
import ../session
import ./coach { Coach }
import ./guide { Stripes }
import ./numbers { Overlay, covered_cells }
import ./omens { Count, MarkedTiles }
import ./pucks { Halo, Piece }
import ./room { Depths, Paints, Wall }
import ./scale { picture_size, wall_width }
import ./sling { Sling }
import ./tiles { Tiles }
import ./wreckage { Falling, Traces }

pub view Board() {
  <svg
    id="board"
    viewBox="{-wall_width} {-wall_width} {picture_size} {picture_size}"
    role="application"
    tabindex="0"
    autofocus
    aria-label="The floor"
    aria-describedby="tremor-warning"
    class.ready={session.is_players_turn}
    class.shaking={session.is_tremor}
    on.keydown={keys.press(event, keys.floor_commands)}
    on.pointerdown={floor_presses.press(event)}
    on.pointermove={floor_presses.drag(event)}
    on.pointerup={floor_presses.release(event)}
    on.pointercancel={floor_presses.interrupt(event)}
    on.contextmenu={floor_presses.hear_call_for_menu(event)}
  >
    <Paints/>
    <Depths/>
    <Falling scene={session.scene}/>
    <Tiles floor={session.scene.floor}/>
    <Wall/>
    <Traces scene={session.scene}/>
    if aim.forecast is some(forecast) { <Stripes forecast={forecast}/> }
    <MarkedTiles cells={session.marked}/>
    <Overlay
      floor={session.scene.floor}
      forecast={aim.forecast}
      covered={covered_cells(session.scene)}
    >
      if floor_presses.pull is some(pull) { <Sling pull={pull}/> }
      if aim.puck is some(picked) { <Halo puck={picked}/> }
      for puck in session.scene.pucks {
        <Piece
          puck={puck}
          strength={session.scene.floor.tiles[puck.cell()]}
          spots={spots_on(puck)}
        />
      }
    </Overlay>
    if aim.is_untouched and aim.puck is some(picked) and picked.team == :red {
      <Coach puck={picked}/>
    }
  </svg>
  <Count/>
}

// Only the pucks that are in the picker have spots.
fn spots_on(puck: Puck) -> Int {
  if aim.own_pucks.find_where(own => own.id == puck.id) is some(index) { index + 1 } else { 0 }
}
