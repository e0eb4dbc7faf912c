// The keyboard.
import browser
import widgets/shortcuts { Command }
import ./climb { Sips, starting_sips }
import ./controls
import ./game { Grip }
import ./geometry { xy }
import ./session

type Action =
  | flick
  | nudge_arc(across: F64, up: F64)
  | sip
  | drop(level: Sips)
  | replay
  | practice
  | remembered_arc
  | stop

const commands: List<Command<Action>> = [
  Command { id: Action.flick, label: "Flick", keys: "space" },
  Command { id: Action.nudge_arc(0.0, 2.0), label: "Raise the arc", keys: "up" },
  Command { id: Action.nudge_arc(0.0, -2.0), label: "Lower the arc", keys: "down" },
  Command { id: Action.nudge_arc(-2.0, 0.0), label: "Shorten the arc", keys: "left" },
  Command { id: Action.nudge_arc(2.0, 0.0), label: "Lengthen the arc", keys: "right" },
  Command { id: Action.sip, label: "Take a sip", keys: "s" },
  Command { id: Action.replay, label: "Replay the last throw", keys: "r" },
  Command { id: Action.remembered_arc, label: "Take my remembered arc", keys: "m" },
  Command { id: Action.practice, label: "Go in or out of practice", keys: "p" },
  Command { id: Action.stop, label: "Stop the sips, a wind-up or a replay", keys: "escape" },
] + List.filled_by(starting_sips, i => drop_command(i + 1))

fn drop_command(level: Sips) -> Command<Action> {
  Command { id: Action.drop(level), label: drop_label(level), keys: "{level}" }
}

pub fn drop_label(level: Sips) -> Text { "Set the water to {level.with_noun("sip", "sips")}" }

var listener = shortcuts.Listener()
var is_space_held = false

pub fn press(event: KeyEvent) {
  // Space flicks even when a button has the focus, or it would take a second sip after the first.
  found: Action? = if event.key == " " { :flick } else { @listener.press(event, commands) }
  pressed = found else return
  match pressed {
    :flick => hold_flick(event, :space)
    :nudge_arc(across, up) => session.send(:aim(session.game.arc.peak() + xy(across, up)))
    // A key that's held down mustn't empty the bottle.
    :sip => if not event.repeat { session.send(:sip) }
    :drop(level) => if not event.repeat { controls.choose_drop(level) }
    :replay => session.send(:replay)
    :remembered_arc => controls.take_remembered_arc()
    :practice => if not event.repeat { session.toggle_practice() }
    // This is a command so that Help lists its key. `watch_escape` has already acted on it.
    :stop => {}
  }
}

pub fn hold_flick(event: KeyEvent, grip: Grip) {
  event.prevent_default()
  if grip is :space { @is_space_held = true }

  // A chord such as Ctrl+Space is meant for the system.
  is_chord = event.ctrl or event.alt or event.meta
  if not event.repeat and not is_chord { controls.press_flick(grip) }
}

pub fn release(event: KeyEvent) {
  if event.key == "Enter" { session.send(:release(:enter)) }

  // A Space that went down in a dialog is left to press the dialog's button.
  if event.key == " " and @is_space_held {
    event.prevent_default()
    @is_space_held = false
    session.send(:release(:space))
  }
}

// A tooltip that's showing keeps Escape from the page's handler, so it's heard on the window. In a
// dialog there's nothing left to stop.
pub fn watch_escape() {
  window.on_keydown(down => {
    is_chord = down.ctrl_key or down.alt_key or down.meta_key
    if down.key == "Escape" and not is_chord { controls.stop_everything() }
  }, capture: true)
}

// A slider that has the focus keeps the arrow keys for itself.
pub fn keep_arrows(event: KeyEvent) {
  if event.key.starts_with("Arrow") { event.stop_propagation() }
}

pub view KeyList() {
  <shortcuts.Sheet class="wide-only" commands={commands}/>
}
