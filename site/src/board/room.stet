// Draws what never changes: the wall, the depths below the floor, and the paints that the rest of
// the picture uses.
import ./scale { floor_size, wall_width }

// Points that are this many radians apart spread evenly, with no pattern that the eye picks out.
const golden_angle = 2.39996

pub view Paints() {
  <defs>
    <radialGradient id="depths" r="0.72">
      <stop offset="0" stop-color="#030109"/>
      <stop offset="0.45" stop-color="#12062a"/>
      <stop offset="1" stop-color="#3c1163"/>
    </radialGradient>
    <linearGradient id="side" x2="0" y2="1">
      <stop offset="0.68" stop-color="#8b45a8"/>
      <stop offset="1" stop-color="#2c1247"/>
    </linearGradient>
    <linearGradient id="glaze" x2="0.6" y2="1">
      <stop offset="0" stop-color="#fff" stop-opacity="0.24"/>
      <stop offset="0.5" stop-color="#fff" stop-opacity="0"/>
      <stop offset="1" stop-color="#00202a" stop-opacity="0.1"/>
    </linearGradient>
    <pattern
      id="hatching"
      width="10"
      height="10"
      patternUnits="userSpaceOnUse"
      patternTransform="rotate(45)"
    >
      <rect width="10" height="10" fill="#43176b" opacity="0.85"/>
      <rect width="4" height="10" fill="#8d35cc"/>
    </pattern>
  </defs>
}

// A shaft goes down below the floor, with dust hanging in it.
pub view Depths() {
  middle = floor_size / 2.0

  <rect width={floor_size} height={floor_size} fill="url(#depths)"/>
  <g class="shaft" transform="translate({middle} {middle})">
    for level in 1..=14 {
      half = middle * F64(0.84).powi(level)
      <rect
        x={-half}
        y={-half}
        width={half * 2.0}
        height={half * 2.0}
        rx={half * 0.06}
        transform="rotate({level * 3})"
        opacity={0.5 * half / middle}
      />
    }
    for mote in 0..40 {
      angle = F64(mote) * golden_angle
      distance = middle * (F64(mote + 1) / 30.0).sqrt()
      <circle
        cx={distance * angle.cos()}
        cy={distance * angle.sin()}
        r={1.0 + F64(mote % 3) * 0.6}
      />
    }
  </g>
}

// The wall lights up in the color of whoever is to shoot.
pub view Wall() {
  across = floor_size + wall_width

  <g class="wall" transform="translate({-wall_width / 2.0} {-wall_width / 2.0})">
    <rect class="stone" width={across} height={across} rx="8" stroke-width={wall_width}/>
    <rect class="lamp" width={across} height={across} rx="8"/>
  </g>
}
