// The canvas, and the loop that paints it.
import browser
import ./art/pen { Pen }
import ./art/scene
import ./camera { Camera }
import ./geometry { xy }
import ./session

// A hidden tab gets no frames, so a long gap counts as a short one.
const longest_frame_seconds = 0.1

var camera = wanted_camera()

fn wanted_camera() -> Camera {
  if session.game.phase is :flying(_) { return Camera.following(session.game.pose().center) }
  Camera.overlooking(session.game.shelf())
}

fn animate(canvas: HTMLCanvasElement) {
  pen = canvas.get_context("2d") else return
  var last_frame = await Window.next_frame()
  loop {
    fit(canvas, pen)
    scene.draw(pen, session.game)

    now = await Window.next_frame()
    seconds = ((now - last_frame) / 1000.0).clamp(0.0, longest_frame_seconds)
    last_frame = now
    session.advance(seconds)
    @camera.glide(wanted_camera(), seconds)
  }
}

// Gives the canvas a pixel for each of the screen's, and has the pen draw in centimeters.
fn fit(canvas: HTMLCanvasElement, pen: Pen) {
  // Finer pixels than this cost a phone more than they show.
  density = min(window.device_pixel_ratio, 2.0)
  width = (F64(canvas.client_width) * density).round().to_int_clamped(1, 8192)
  height = (F64(canvas.client_height) * density).round().to_int_clamped(1, 8192)
  if canvas.width != width { canvas.width = width }
  if canvas.height != height { canvas.height = height }

  screen = xy(F64(width), F64(height))
  scale = @camera.scale(screen)
  origin = @camera.to_screen(xy(0.0, 0.0), screen)
  pen.set_transform(scale, 0, 0, -scale, origin.x, origin.y)
}

pub view Stage() {
  <canvas role="img" aria-label="A kitchen" on.mount={await animate(element)}></canvas>
}
