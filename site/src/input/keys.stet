// Playing by keyboard.
import widgets/shortcuts { Command, Listener }
import ../aim
import ./floor_presses
import ./focus

pub type Action = turn(degrees: Int) | push(power: Int) | next_puck | shoot | pass | call_off_pull

// No button or slider has a use for P, so it works wherever the focus is.
pub const page_commands: List<Command<Action>> = [
  Command { id: :pass, label: "Pass, in a duel", keys: "p" },
]

pub const floor_commands: List<Command<Action>> = [
  Command { id: :next_puck, label: "Pick the next puck", keys: "n" },
  Command { id: :turn(-1), label: "Turn left", keys: "left" },
  Command { id: :turn(1), label: "Turn right", keys: "right" },
  Command { id: :turn(-10), label: "Turn left by 10°", keys: "shift+left" },
  Command { id: :turn(10), label: "Turn right by 10°", keys: "shift+right" },
  Command { id: :push(5), label: "More power", keys: "up" },
  Command { id: :push(-5), label: "Less power", keys: "down" },
  Command { id: :shoot, label: "Shoot", keys: "space" },
  Command { id: :call_off_pull, label: "Call off a pull", keys: "escape" },
]

var listener = Listener()

pub fn press(event: KeyEvent, commands: [Command<Action>]) {
  action = @listener.press(event, commands) else return
  shot = aim.shot else return
  match action {
    :turn(degrees) => aim.set_heading(shot.heading + degrees)
    :push(power) => aim.set_power(shot.power + power)
    :next_puck => aim.pick_next()
    // A key that's still held from the last turn mustn't take the next player's shot.
    :shoot => if not event.repeat { aim.shoot() }
    :pass => if not event.repeat and aim.can_pass {
      focus.give_to_floor()
      aim.pass()
    }
    :call_off_pull => floor_presses.call_off_pull()
  }
}
