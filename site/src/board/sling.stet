// Draws the band that a player pulls back.
import ../input/pull { Pull, slack }
import ./cover { Cover }
import ./scale { moved_to, point, tile_size }

const grip_size = 19.0
const grip_outline = 3.0

pub view Sling(pull: Pull) {
  <g class="sling" transform={moved_to(pull.anchor)}>
    <circle class="slack" r={slack * tile_size}/>
    if pull.shot() is some(shot) {
      <path
        class="band"
        d="M0 0L{point(pull.stretch())}"
        stroke-width={14.0 - F64(shot.power) * 0.09}
      />
      <g transform={moved_to(pull.stretch())}>
        <circle class="grip" r={grip_size} stroke-width={grip_outline}/>
        <text y="5.5">"{shot.power}"</text>
      </g>
    }
  </g>
}

// A slack pull has no grip.
pub fn grip_cover(pull: Pull) -> Cover? {
  if pull.shot() is none { return none }
  Cover(pull.anchor + pull.stretch(), grip_size + grip_outline / 2.0)
}
