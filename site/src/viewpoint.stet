// Steers the camera: over the whole kitchen as the page opens, after the bottle in a flight or a
// replay, and otherwise over the arcs that the player can aim.
import page
import ./camera { Camera, whole_kitchen }
import ./forecast
import ./session

// Until the first throw, the page opens with a look at the whole course.
const opening_seconds = 1.5

pub var camera = whole_kitchen
pub var prefers_stillness = Window.matches_media("(prefers-reduced-motion: reduce)")

// The seconds for which the kitchen has been on show. They time the opening and the decorations.
pub var clock = 0.0

live sips = session.game.climb.sips
pub live is_filming = session.game.film_tick() is not none

// A replay looks at the shelf that it was thrown from.
live viewed_shelf = if @is_filming and session.game.attempt is some(attempt) {
  attempt.from
} else {
  session.game.shelf()
}

live furthest = forecast.furthest(@viewed_shelf, @sips)

pub fn advance(seconds: F64, is_held: Bool) {
  @clock += seconds
  if is_held { return }
  if @prefers_stillness { arrive() } else { @camera.glide(wanted_camera(), seconds) }
}

// Puts the camera where it's heading, at once.
pub fn arrive() { @camera = wanted_camera() }

pub fn end_opening() { @clock = max(@clock, opening_seconds) }

fn wanted_camera() -> Camera {
  if @prefers_stillness { return overlooking() }
  if @is_filming { return Camera.following(session.game.pose().center) }

  is_opening =
    @clock < opening_seconds and session.game.climb.throws == 0 and not session.is_practicing
  if is_opening { whole_kitchen } else { overlooking() }
}

fn overlooking() -> Camera {
  message = page.rect(".message")?.height else 0.0
  screen = page.rect("canvas")?.height else 0.0

  // In a very low window, the message has to cover some of the arcs.
  covered = if screen > 2.0 * message { message / screen } else { 0.5 }
  Camera.overlooking(@viewed_shelf, @furthest, covered)
}
