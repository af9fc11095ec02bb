// Draws what never changes: the wall, the depths below the floor, and the paints that the rest of
// the picture uses.
import ./scale { floor_size, wall_width }

pub view Paints() {
  <defs>
    <radialGradient id="depths" r="0.72">
      <stop offset="0" stop-color="#030109"/>
      <stop offset="0.45" stop-color="#12062a"/>
      <stop offset="1" stop-color="#3c1163"/>
    </radialGradient>
    <linearGradient id="side" x2="0" y2="1">
      <stop offset="0.68" stop-color="#8b45a8"/>
      <stop offset="1" stop-color="#2c1247"/>
    </linearGradient>
    <linearGradient id="glaze" x2="0.6" y2="1">
      <stop offset="0" stop-color="#fff" stop-opacity="0.24"/>
      <stop offset="0.5" stop-color="#fff" stop-opacity="0"/>
      <stop offset="1" stop-color="#00202a" stop-opacity="0.1"/>
    </linearGradient>
    <pattern
      id="hatching"
      width="10"
      height="10"
      patternUnits="userSpaceOnUse"
      patternTransform="rotate(45)"
    >
      <rect width="10" height="10" fill="#43176b" opacity="0.85"/>
      <rect width="4" height="10" fill="#8d35cc"/>
    </pattern>
  </defs>
}

pub view Depths() {
  <rect width={floor_size} height={floor_size} fill="url(#depths)"/>
}

// The wall lights up in the color of whoever is to shoot.
pub view Wall() {
  across = floor_size + wall_width

  <g class="wall" transform="translate({-wall_width / 2.0} {-wall_width / 2.0})">
    <rect class="stone" width={across} height={across} rx="8" stroke-width={wall_width}/>
    <rect class="lamp" width={across} height={across} rx="8"/>
  </g>
}
