// The canvas, and the loop that paints it.
import browser
import ./arc_description { describe }
import ./art/pen { Pen }
import ./art/scene
import ./drag
import ./geometry { xy }
import ./presses
import ./session
import ./viewpoint

// A hidden tab gets no frames, so a long gap counts as a short one.
const longest_frame_seconds = 0.1

live shelf = session.game.shelf()
live arc = session.game.arc

pub view Stage() {
  <canvas
    role="img"
    aria-label={describe(@shelf, @arc)}
    on.pointerdown={presses.press_kitchen(event)}
    on.pointermove={drag.follow(event)}
    on.pointerup={presses.lift_from_kitchen(event)}
    on.pointercancel={presses.lift_from_kitchen(event)}
    on.mount={await animate(element)}
  ></canvas>
}

fn animate(canvas: HTMLCanvasElement) {
  pen = canvas.get_context("2d") else return
  presses.watch_outside(canvas)
  viewpoint.arrive()
  var last_frame = await Window.next_frame()
  loop {
    fit(canvas, pen)
    clock = if viewpoint.prefers_stillness { none } else { some(viewpoint.clock) }
    scene.draw(pen, session.game, drag.is_under_way, clock)

    now = await Window.next_frame()
    seconds = ((now - last_frame) / 1000.0).clamp(0.0, longest_frame_seconds)
    last_frame = now
    session.advance(seconds)
    viewpoint.advance(seconds, is_held: drag.is_under_way)
  }
}

// Gives the canvas a pixel for each of the screen's, and has the pen draw in centimeters.
fn fit(canvas: HTMLCanvasElement, pen: Pen) {
  // Finer pixels than this cost a phone more than they show.
  density = min(window.device_pixel_ratio, 2.0)
  width = (F64(canvas.client_width) * density).round().to_int_clamped(1, 8192)
  height = (F64(canvas.client_height) * density).round().to_int_clamped(1, 8192)
  if canvas.width != width { canvas.width = width }
  if canvas.height != height { canvas.height = height }

  screen = xy(F64(width), F64(height))
  scale = viewpoint.camera.scale(screen)
  origin = viewpoint.camera.to_screen(xy(0.0, 0.0), screen)
  pen.set_transform(scale, 0, 0, -scale, origin.x, origin.y)
}
