// Draws the forecast of the shot that's being lined up.
import ../rules/forecast { Forecast }
import ../rules/grid { Cell }
import ../rules/vector { Vector }
import ./cover { Cover }
import ./scale { moved_to, moved_to_cell, point, tile_size }

const outline = 2.0
const ghost_size = 22.0

// The arrow points up from the puck that's hit. From a puck in the middle of its tile, it stops
// short of the next tile's number.
const arrow_tail = -20.0
const arrow_neck = -33.0
const arrow_tip = -48.0

const arrow_corners = [
  Vector { x: -3.0, y: arrow_tail },
  Vector { x: -3.0, y: arrow_neck },
  Vector { x: -10.0, y: arrow_neck },
  Vector { x: 0.0, y: arrow_tip },
  Vector { x: 10.0, y: arrow_neck },
  Vector { x: 3.0, y: arrow_neck },
  Vector { x: 3.0, y: arrow_tail },
]

const arrow_path = "M{arrow_corners.map(corner => "{corner.x} {corner.y}").join("L")}Z"

// These go beneath a tremor's marks, and the rest of the guide goes above them.
pub view Stripes(forecast: Forecast) {
  for cell in Set.of(forecast.crossed) key cell { <Square class="crossed" cell={cell}/> }
  for cell in forecast.doomed key cell { <Square class="doomed" cell={cell}/> }
}

// The children go above the line, and beneath the ghost and the arrow.
pub view Guide(forecast: Forecast, children: view()) {
  line = forecast.path.map(point).join(" ")

  <g class="guide">
    <polyline class="casing" points={line}/>
    <polyline class="track" points={line}/>
    children()
    <g transform={moved_to(forecast.end)}>
      <circle class="ghost" r={ghost_size} stroke-width={outline}/>
      if forecast.fate == :falls { <path class="warning" d="M-10 -10L10 10M10 -10L-10 10"/> }
    </g>
    if forecast.fate is :hits(place, direction) {
      <path
        class="arrow"
        d={arrow_path}
        stroke-width={outline}
        transform="{moved_to(place)} rotate({direction.degrees()})"
      />
    }
  </g>
}

// These are for the ghost and any arrow.
pub fn guide_covers(forecast: Forecast) -> List<Cover> {
  ghost = Cover(forecast.end, ghost_size + outline / 2.0)
  :hits(place, direction) = forecast.fate else return [ghost]
  middle = Vector { y: (arrow_tail + arrow_tip) / 2.0 }
  reach = arrow_corners.map(corner => (corner - middle).length()).max() else panic("no corners")
  [ghost, Cover(place + direction * (middle.length() / tile_size), reach + outline / 2.0)]
}

view Square(cell: Cell, ...rect) {
  <rect
    x="-27"
    y="-27"
    width="54"
    height="54"
    rx="4"
    data-cell={cell}
    transform={moved_to_cell(cell)}
    ...
  />
}
