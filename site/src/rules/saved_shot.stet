// A shot as it's saved.
import json { Json }
import ./slide { Heading, Power, Shot, Tracking }

// A save that doesn't name a shot's tracking is from when there was only the one kind.
pub data SavedShot { puck: Int, heading: Heading, power: Power, tracking: Tracking = :ticks_only }
SavedShot is Json

pub fn SavedShot.new(shot: Shot) -> SavedShot {
  claim result.shot() == shot

  SavedShot { puck: shot.puck, heading: shot.heading, power: shot.power, tracking: shot.tracking }
}

pub fn SavedShot.shot(self) -> Shot {
  Shot { puck: @puck, heading: @heading, power: @power, tracking: @tracking }
}
