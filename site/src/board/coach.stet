// Acts out a pull beside the puck, until the player first does something.
import ../rules/puck { Puck }
import ./scale { moved_to }

pub view Coach(puck: Puck) {
  <g class="coach" transform={moved_to(puck.position)}>
    <path class="way" d="M0 34V92M-9 82L0 92L9 82"/>
    <circle class="finger" cy="60" r="13"/>
    <rect x="24" y="42" width="236" height="38" rx="19"/>
    <text x="142" y="67.5">"Pull back, then let go"</text>
  </g>
}
