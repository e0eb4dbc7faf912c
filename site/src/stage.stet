// The canvas, and the loop that paints it.
import browser
import ./art/furniture
import ./art/glass
import ./bottle { Bottle }
import ./course { Shelf }
import ./pose { Pose }
import ./art/pen { Pen }
import ./art/room
import ./camera { Camera }
import ./geometry { Vector, xy }

var camera = Camera.overlooking(:floor)

fn animate(canvas: HTMLCanvasElement) {
  pen = canvas.get_context("2d") else return
  loop {
    _ = await Window.next_frame()
    fit(canvas, pen)
    room.draw(pen)
    furniture.draw(pen)
    glass.draw(pen, Pose.of(Bottle(Shelf.floor.start(), 8)))
  }
}

// Gives the canvas a pixel for each of the screen's, and has the pen draw in centimeters.
fn fit(canvas: HTMLCanvasElement, pen: Pen) {
  // Finer pixels than this cost a phone more than they show.
  density = min(window.device_pixel_ratio, 2.0)
  width = (F64(canvas.client_width) * density).round().to_int_clamped(1, 8192)
  height = (F64(canvas.client_height) * density).round().to_int_clamped(1, 8192)
  if canvas.width != width { canvas.width = width }
  if canvas.height != height { canvas.height = height }

  screen = xy(F64(width), F64(height))
  scale = @camera.scale(screen)
  origin = @camera.to_screen(xy(0.0, 0.0), screen)
  pen.set_transform(scale, 0, 0, -scale, origin.x, origin.y)
}

pub view Stage() {
  <canvas role="img" aria-label="A kitchen" on.mount={await animate(element)}></canvas>
}
