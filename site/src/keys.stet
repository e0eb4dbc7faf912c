// The keyboard.
import widgets/shortcuts { Command }
import ./geometry { xy }
import ./session

type Action = nudge_arc(across: F64, up: F64) | sip

const commands: List<Command<Action>> = [
  Command { id: Action.nudge_arc(0.0, 2.0), label: "Raise the arc", keys: "up" },
  Command { id: Action.nudge_arc(0.0, -2.0), label: "Lower the arc", keys: "down" },
  Command { id: Action.nudge_arc(-2.0, 0.0), label: "Shorten the arc", keys: "left" },
  Command { id: Action.nudge_arc(2.0, 0.0), label: "Lengthen the arc", keys: "right" },
  Command { id: Action.sip, label: "Take a sip", keys: "s" },
]

var listener = shortcuts.Listener()

pub fn press(event: KeyEvent) {
  pressed = @listener.press(event, commands) else return
  match pressed {
    :nudge_arc(across, up) => session.send(:aim(session.game.arc.peak() + xy(across, up)))
    // A key that's held down mustn't empty the bottle.
    :sip => if not event.repeat { session.send(:sip) }
  }
}

// A slider that has the focus keeps the arrow keys for itself.
pub fn keep_arrows(event: KeyEvent) {
  if event.key.starts_with("Arrow") { event.stop_propagation() }
}
