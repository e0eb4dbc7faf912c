// Decides whether a press counts, in the kitchen or on a button that appears over it.
//
// A click can change what's under the pointer, and the second click of a double click wasn't meant
// for whatever has appeared there. So the rule is:
// - A click is noted as it lifts, if it was outside the kitchen, ended a replay, or was at the top.
// - A press that comes soon after the last of those, and near it, does nothing.
// - Any other press on a replay only ends it, and one during the opening only cuts that short.
// - The button takes only a press that began on it.
import browser
import ./drag
import ./geometry { Vector, xy }
import ./session
import ./viewpoint

// Two clicks this close together are a double click or a double tap. A browser doesn't count clicks
// for `pointerdown`, and that's all that a finger sends until it lifts.
const longest_gap = 500ms
const widest_gap_pixels = 40.0

data Click { time: MonotonicTime, place: Vector }

var last_click: Click? = none

// The pointer that ended a replay, until it lifts.
var replay_pointer: Int? = none

pub fn press_kitchen(event: PointerEvent) {
  if is_second_click(event) { return }

  can_drag = event.button == 0 and not drag.is_under_way
  match session.game.phase {
    :replaying(_) | :paused(_) => {
      @replay_pointer = event.id
      session.send(:stop_wind_up_or_replay)
    }
    // From that far off, the arc is too small to aim.
    :aiming if can_drag and viewpoint.camera.is_distant => viewpoint.end_opening()
    :aiming if can_drag => drag.start(event)
    else => {}
  }
}

pub fn lift_from_kitchen(event: PointerEvent) {
  drag.end(event)

  // After a replay a second click would aim, and at the top it might find Climb again. Elsewhere,
  // each of two quick clicks in the kitchen aims.
  if @replay_pointer == event.id or session.game.climb.is_finished() {
    @replay_pointer = none
    note_click(xy(event.client_x, event.client_y))
  }
}

// Notes the clicks on all of the page but `canvas`, including its dialogs and notices. This
// goes by the lift, since the browser sends no `click` if what was pressed has gone by then.
pub fn watch_outside(canvas: HTMLCanvasElement) {
  document.on_pointerup(click => {
    if not canvas.is_same_node(click.target_element) {
      note_click(xy(click.client_x, click.client_y))
    }
  }, capture: true)
}

// A finger clicks whatever is under it as it lifts, even a button that has appeared since it came
// down. So a click counts only if its press began here, or if it has no press, as with Enter.
pub view GuardedButton(children: view(), on.press, ...button) {
  var is_pressed = false

  <button
    on.pointerdown={@is_pressed = not is_second_click(event)}
    on.click={if @is_pressed or event.click_count == 0 { on.press() }}
    ...
  >
    children()
  </button>
}

fn note_click(place: Vector) { @last_click = Click { time: Clock.monotonic(), place } }

fn is_second_click(press: PointerEvent) -> Bool {
  first = @last_click else return false
  distance = (xy(press.client_x, press.client_y) - first.place).length()
  Clock.monotonic() - first.time <= longest_gap and distance <= widest_gap_pixels
}
