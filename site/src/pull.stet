// A slingshot: the pointer is pulled back from an anchor, and the puck goes the other way.
import ./rules/puck { Puck }
import ./rules/slide { Shot, full_power, least_power }
import ./rules/vector { Vector }

// A pull shorter than this many tiles is no shot, which is how a player backs out.
pub const slack = 0.5
const longest_pull = 3.0

pub data Pull { pointer: Int, puck: Puck, anchor: Vector, place: Vector }

// A press away from the puck pulls from where it began, which leaves room to aim a puck that's
// against the edge of the screen.
pub fn Pull.new(pointer: Int, puck: Puck, place: Vector) -> Pull {
  is_on_puck = (place - puck.position).length() < slack * 0.8
  Pull { pointer, puck, anchor: if is_on_puck { puck.position } else { place }, place }
}

pub fn Pull.stretch(self) -> Vector {
  gap = @place - @anchor
  gap.with_length(min(gap.length(), longest_pull))
}

pub fn Pull.shot(self) -> Shot? {
  share = (@stretch().length() - slack) / (longest_pull - slack)
  if share < 0.0 { return none }
  power = F64(least_power) + share * F64(full_power - least_power)
  Shot {
    puck: @puck.id,
    heading: (@anchor - @place).degrees(),
    power: power.round().to_int_clamped(least_power, full_power),
  }
}
