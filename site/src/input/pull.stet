// A slingshot: the pointer is pulled back from an anchor, and the puck goes the other way.
import ../rules/puck { Puck }
import ../rules/slide { Shot, full_power, least_power }
import ../rules/vector { Vector }

// A pull shorter than this many tiles is no shot, which is how a player backs out.
pub const slack = 0.5
const longest_pull = 3.0

// A press is only a click until it first gets this many tiles from where it began.
const click_radius = 0.5

// A press within this many tiles of a puck's center is on that puck. That takes in the whole puck,
// and is inside the slack, so that a pull from a puck always starts out slack.
const on_puck_radius = slack * 0.8

pub type Pull {
  pub readonly anchor: Vector,
  puck: Puck,
  start: Vector,
  place: Vector,
  is_click: Bool = true,
}

// A press away from the puck pulls from where it began, which leaves room to aim a puck that's
// against the edge of the screen.
pub fn Pull.new(puck: Puck, place: Vector) -> Pull {
  is_on_puck = (place - puck.position).length() < on_puck_radius
  Pull { anchor: if is_on_puck { puck.position } else { place }, puck, start: place, place }
}

pub fn Pull.move_to(edit self, place: Vector) {
  @place = place
  if (place - @start).length() >= click_radius { @is_click = false }
}

pub fn Pull.stretch(self) -> Vector {
  gap = @place - @anchor
  gap.with_length(min(gap.length(), longest_pull))
}

pub fn Pull.shot(self) -> Shot? {
  share = (@stretch().length() - slack) / (longest_pull - slack)
  if @is_click or share < 0.0 { return none }
  power = F64(least_power) + share * F64(full_power - least_power)
  Shot {
    puck: @puck.id,
    heading: (@anchor - @place).degrees(),
    power: power.round().to_int_clamped(least_power, full_power),
  }
}

// Wherever a press lands, and however it wanders within half a tile of there, it's no shot.
pub proof fn a_click_never_shoots(puck: Puck, start: Vector, path: [Vector]) {
  require every place in path { (place - start).length() < 0.5 }
  claim dragged(Pull(puck, start), path).shot() is none
}

spec fn dragged(pressed: Pull, path: [Vector]) -> Pull {
  claim identical(result.start, pressed.start)
  claim if pressed.is_click and every place in path { (place - pressed.start).length() < 0.5 } {
    result.is_click
  }

  last = path.last() else return pressed
  var pull = dragged(pressed, path[..path.size - 1])
  pull.move_to(last)
  pull
}
