// Draws the band that a player pulls back.
import ../input/pull { Pull, slack }
import ./scale { moved_to, point, tile_size }

pub view Sling(pull: Pull) {
  <g class="sling" transform={moved_to(pull.anchor)}>
    <circle class="slack" r={slack * tile_size}/>
    if pull.shot() is some(shot) {
      <path
        class="band"
        d="M0 0L{point(pull.stretch())}"
        stroke-width={14.0 - F64(shot.power) * 0.09}
      />
      <g transform={moved_to(pull.stretch())}>
        <circle class="grip" r="19"/>
        <text y="5.5">"{shot.power}"</text>
      </g>
    }
  </g>
}
