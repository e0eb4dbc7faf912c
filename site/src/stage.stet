// The canvas, and the loop that paints it.
import browser
import page
import ./arc { Arc }
import ./art/pen { Pen }
import ./art/scene
import ./camera { Camera, whole_kitchen }
import ./course { Shelf }
import ./double_click
import ./forecast { Forecast }
import ./geometry { xy }
import ./session
import ./toss { release_point }

// A hidden tab gets no frames, so a long gap counts as a short one.
const longest_frame_seconds = 0.1

// Until the first throw, the page opens with a look at the whole course.
const opening_seconds = 1.5

live shelf = session.game.shelf()
live arc = session.game.arc
live sips = session.game.climb.sips
live is_filming = session.game.film_tick() is not none

// A replay looks at the shelf that it was thrown from.
live viewed_shelf = if @is_filming and session.game.attempt is some(attempt) {
  attempt.from
} else {
  @shelf
}

live furthest = forecast.furthest(@viewed_shelf, @sips)

var prefers_stillness = Window.matches_media("(prefers-reduced-motion: reduce)")
var clock = 0.0
var camera = whole_kitchen
var dragging_pointer: Int? = none

// The pointer that ended a replay, until it lifts.
var replay_pointer: Int? = none

fn overlooking() -> Camera {
  message = page.rect(".message")?.height else 0.0
  screen = page.rect("canvas")?.height else 0.0

  // In a very low window, the message has to cover some of the arcs.
  covered = if screen > 2.0 * message { message / screen } else { 0.5 }
  Camera.overlooking(@viewed_shelf, @furthest, covered)
}

fn wanted_camera() -> Camera {
  if @prefers_stillness { return overlooking() }
  if @is_filming { return Camera.following(session.game.pose().center) }

  is_opening =
    @clock < opening_seconds and session.game.climb.throws == 0 and not session.is_practicing
  if is_opening { whole_kitchen } else { overlooking() }
}

fn animate(canvas: HTMLCanvasElement) {
  pen = canvas.get_context("2d") else return
  double_click.watch_outside(canvas)
  @camera = wanted_camera()
  var last_frame = await Window.next_frame()
  loop {
    fit(canvas, pen)
    scene.draw(
      pen,
      session.game,
      @dragging_pointer is not none,
      if @prefers_stillness { none } else { @clock },
    )

    now = await Window.next_frame()
    seconds = ((now - last_frame) / 1000.0).clamp(0.0, longest_frame_seconds)
    last_frame = now
    @clock += seconds
    session.advance(seconds)
    if @dragging_pointer is none { move_camera(seconds) }
  }
}

fn move_camera(seconds: F64) {
  if @prefers_stillness {
    @camera = wanted_camera()
  } else {
    @camera.glide(wanted_camera(), seconds)
  }
}

// Gives the canvas a pixel for each of the screen's, and has the pen draw in centimeters.
fn fit(canvas: HTMLCanvasElement, pen: Pen) {
  // Finer pixels than this cost a phone more than they show.
  density = min(window.device_pixel_ratio, 2.0)
  width = (F64(canvas.client_width) * density).round().to_int_clamped(1, 8192)
  height = (F64(canvas.client_height) * density).round().to_int_clamped(1, 8192)
  if canvas.width != width { canvas.width = width }
  if canvas.height != height { canvas.height = height }

  screen = xy(F64(width), F64(height))
  scale = @camera.scale(screen)
  origin = @camera.to_screen(xy(0.0, 0.0), screen)
  pen.set_transform(scale, 0, 0, -scale, origin.x, origin.y)
}

fn start_drag(event: PointerEvent) {
  // This press was meant for a button or a replay that has just gone.
  if double_click.is_second_click(event) { return }

  if session.game.phase is :replaying(_) | :paused(_) {
    @replay_pointer = event.id
    return session.send(:stop_wind_up_or_replay)
  }

  if event.button != 0 or @dragging_pointer is not none or session.game.phase is not :aiming {
    return
  }

  // A press during the opening only cuts it short, since the arc is too small to aim.
  if @camera.is_distant {
    @clock = max(@clock, opening_seconds)
    return
  }

  // The view holds still during a drag, so it has to have arrived first.
  @camera = wanted_camera()
  @dragging_pointer = event.id
  drag(event)
}

fn drag(event: PointerEvent) {
  if @dragging_pointer != event.id { return }
  point = @camera.to_world(xy(event.x, event.y), xy(event.width, event.height))
  session.send(:aim(point - release_point(@shelf)))
}

fn end_drag(event: PointerEvent) {
  if @dragging_pointer == event.id { @dragging_pointer = none }

  // After a replay a second click would aim, and at the top it might find Climb again.
  if @replay_pointer == event.id or session.game.climb.is_finished() {
    @replay_pointer = none
    double_click.note(xy(event.client_x, event.client_y))
  }
}

// A flight, a replay, another shelf or another game needs the view to move.
task let_go_of_the_view {
  restart on @shelf, @is_filming, session.is_practicing

  @dragging_pointer = none
}

// Says in words what the dotted arc shows, for someone who can't see it.
fn describe(from: Shelf, aimed: Arc) -> Text {
  if from == :fridge { return "The bottle stands on top of the refrigerator." }

  ending = match Forecast.of(from, aimed).color {
    :green(target) => "comes down on the {target.title}."
    :amber(target, flaw) => "comes down on the {target.title}. It's amber. {flaw.advice}"
    :plain => "reaches no higher shelf."
  }

  peak = "{aimed.across} cm across and {aimed.rise} cm up"
  "From the {from.title}, the arc peaks {peak}, and {ending}"
}

pub view Stage() {
  <canvas
    role="img"
    aria-label={describe(@shelf, @arc)}
    on.pointerdown={start_drag(event)}
    on.pointermove={drag(event)}
    on.pointerup={end_drag(event)}
    on.pointercancel={end_drag(event)}
    on.mount={await animate(element)}
  ></canvas>
}
