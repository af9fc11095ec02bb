// A shot or a pass as it's saved.
import json { Json }
import ./game { Move }
import ./slide { Heading, Power, Shot, Tracking, least_power }

// A save that doesn't name a shot's tracking is from when there was only the one kind.
pub data SavedShot {
  puck: Int,
  heading: Heading,
  power: Power,
  tracking: Tracking = :ticks_only,
  is_pass: Bool = false,
}

SavedShot is Json

// A pass has a shot's fields, with an id that no puck has. So a release from before passes can
// still read the save, and its solved tricks, and only stops its replay there.
const saved_pass = SavedShot { puck: -1, heading: 0, power: least_power, is_pass: true }

pub fn SavedShot.new(move: Move) -> SavedShot {
  claim result.move() == move

  :shot(shot) = move else return saved_pass
  SavedShot { puck: shot.puck, heading: shot.heading, power: shot.power, tracking: shot.tracking }
}

pub fn SavedShot.move(self) -> Move {
  if @is_pass { return :pass }
  :shot(Shot { puck: @puck, heading: @heading, power: @power, tracking: @tracking })
}
