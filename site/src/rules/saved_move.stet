// A shot or a pass as it's saved.
import json { Json }
import ./game { Move }
import ./slide { Heading, Power, Shot, Tracking, least_power }

// A save that doesn't name a shot's tracking is from when there was only the one kind.
pub data SavedMove {
  puck: Int,
  heading: Heading,
  power: Power,
  tracking: Tracking = :ticks_only,
  is_pass: Bool = false,
}

SavedMove is Json

// Every move in a save has a shot's fields. A pass has no use for them, so it fills them in with an
// id that no puck has, and only `is_pass` is read back.
const saved_pass = SavedMove { puck: -1, heading: 0, power: least_power, is_pass: true }

pub fn SavedMove.new(move: Move) -> SavedMove {
  claim result.move() == move

  :shot(shot) = move else return saved_pass
  SavedMove { puck: shot.puck, heading: shot.heading, power: shot.power, tracking: shot.tracking }
}

pub fn SavedMove.move(self) -> Move {
  if @is_pass { return :pass }
  :shot(Shot { puck: @puck, heading: @heading, power: @power, tracking: @tracking })
}
