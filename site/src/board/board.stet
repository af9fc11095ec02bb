// The picture of the game.
import ../aim
import ../input/keys
import ../input/pull { Pointer }
import ../rules/puck { Puck }
import ../session
import ./coach { Coach }
import ./guide { Guide, Stripes }
import ./numbers { CoveredNumbers }
import ./omens { Count, MarkedTiles }
import ./pucks { Halo, Piece }
import ./room { Depths, Paints, Wall }
import ./scale { frame_of, picture_size, place_of, wall_width }
import ./sling { Sling }
import ./tiles { Tiles }
import ./wreckage { Falling, Marks }

pub view Board() {
  <svg
    id="board"
    viewBox="{-wall_width} {-wall_width} {picture_size} {picture_size}"
    role="application"
    tabindex="0"
    autofocus
    aria-label="The floor"
    aria-describedby="tremor-warning"
    class.ready={session.is_players_turn}
    class.shaking={session.is_tremor}
    on.keydown={keys.press(event, keys.floor_commands)}
    on.pointerdown={press(event)}
    on.pointermove={aim.drag(event.id, frame_of(event), place_of(event))}
    on.pointerup={aim.release(event.id)}
    on.pointercancel={aim.interrupt(event.id)}
    on.contextmenu={hear_call_for_menu(event)}
  >
    <Paints/>
    <Depths/>
    <Falling scene={session.scene}/>
    <Tiles floor={session.scene.floor}/>
    <Wall/>
    <Marks scene={session.scene}/>
    if aim.forecast is some(forecast) { <Stripes forecast={forecast}/> }
    <MarkedTiles cells={session.marked}/>
    if aim.forecast is some(forecast) { <Guide forecast={forecast} floor={session.game.floor}/> }
    if aim.pull is some(pull) { <Sling pull={pull}/> }
    if aim.puck is some(picked) { <Halo puck={picked}/> }
    for puck in session.scene.pucks {
      <Piece puck={puck} strength={session.scene.floor.tiles[puck.cell()]} spots={spots_on(puck)}/>
    }
    if session.scene.streaks.is_empty() { <CoveredNumbers scene={session.scene}/> }
    if aim.is_untouched and aim.puck is some(picked) and picked.team == :red {
      <Coach puck={picked}/>
    }
  </svg>
  <Count/>
}

const main_button = 0
const right_button = 2

fn press(event: PointerEvent) {
  if event.button == main_button {
    aim.grab(pointer_of(event), frame_of(event), place_of(event))
  }

  if event.button == right_button { aim.let_go() }
}

fn pointer_of(event: PointerEvent) -> Pointer {
  Pointer {
    id: event.id,
    device: if event.touch { :finger } else if event.pen { :pen } else { :mouse },
  }
}

// A mouse that's pulling sends no second press for its right button, only this. A finger or a pen
// sends it just by resting, and its pull goes on.
fn hear_call_for_menu(event: PointerEvent) {
  if aim.is_floor_held or event.touch { event.prevent_default() }
  if aim.pull?.pointer.device == :mouse { aim.let_go() }
}

// Only the pucks that are in the picker have spots.
fn spots_on(puck: Puck) -> Int {
  if aim.own_pucks.find_where(own => own.id == puck.id) is some(index) { index + 1 } else { 0 }
}
