// Spots the second click of a double click whose first was on something else. A browser doesn't
// count clicks for `pointerdown`, and that's all that a finger sends until it lifts.
import browser
import ./geometry { Vector, xy }

// Two clicks this close together are a double click or a double tap.
const longest_gap = 500ms
const widest_gap_pixels = 40.0

data Click { time: MonotonicTime, place: Vector }

var last_click: Click? = none

// Notes the clicks on all of the page but `canvas`, including its dialogs and notices. This
// goes by the lift, since the browser sends no `click` if what was pressed has gone by then.
pub fn watch_outside(canvas: HTMLCanvasElement) {
  document.on_pointerup(click => {
    if not canvas.is_same_node(click.target_element) { note(xy(click.client_x, click.client_y)) }
  }, capture: true)
}

// Notes a click that has just lifted here. The canvas calls this for those of its own that count.
pub fn note(place: Vector) { @last_click = Click { time: Clock.monotonic(), place } }

pub fn is_second_click(press: PointerEvent) -> Bool {
  first = @last_click else return false
  distance = (xy(press.client_x, press.client_y) - first.place).length()
  Clock.monotonic() - first.time <= longest_gap and distance <= widest_gap_pixels
}
