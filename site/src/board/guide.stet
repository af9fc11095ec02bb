// Draws the forecast of the shot that's being lined up.
import ../rules/floor { Floor }
import ../rules/forecast { Forecast }
import ../rules/grid { Cell }
import ../rules/puck { cell_under }
import ./scale { moved_to, moved_to_cell, point }

// These go beneath a tremor's marks, and the rest of the guide goes above them.
pub view Stripes(forecast: Forecast) {
  for cell in Set.of(forecast.crossed) key cell { <Square class="crossed" cell={cell}/> }
  for cell in forecast.doomed key cell { <Square class="doomed" cell={cell}/> }
}

pub view Guide(forecast: Forecast, floor: Floor) {
  line = forecast.path.map(point).join(" ")

  <g class="guide">
    <polyline class="casing" points={line}/>
    <polyline class="track" points={line}/>
    // The line and the stripes would hide these tiles' numbers, so they're written again on top.
    for cell in Set.of(forecast.crossed + forecast.doomed) key cell {
      <Number cell={cell} floor={floor}/>
    }
    <g transform={moved_to(forecast.end)}>
      <circle class="ghost" r="22"/>
      if forecast.ending == :falls { <path class="warning" d="M-10 -10L10 10M10 -10L-10 10"/> }
    </g>
    // From a puck in the middle of its tile, the arrow stops short of the next tile's number.
    if forecast.ending is :hits(place, direction) {
      <path
        class="arrow"
        d="M-3 -20V-33H-10L0 -48L10 -33H3V-20Z"
        transform="{moved_to(place)} rotate({direction.degrees()})"
      />
    }
  </g>

  // Like a puck, the ghost shows the number of the tile that it covers.
  <Number cell={cell_under(forecast.end)} floor={floor}/>
}

pub view Number(cell: Cell, floor: Floor) {
  if floor.tiles[cell] is some(strength) {
    <text y="8" transform={moved_to_cell(cell)}>"{strength}"</text>
  }
}

view Square(cell: Cell, ...rect) {
  <rect
    x="-27"
    y="-27"
    width="54"
    height="54"
    rx="4"
    data-cell={cell}
    transform={moved_to_cell(cell)}
    ...
  />
}
