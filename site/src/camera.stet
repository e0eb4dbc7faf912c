// Which part of the kitchen the canvas shows.
import ./course { Shelf }
import ./geometry { Vector, xy }

// The camera shows at least `extent` around `focus`, and more in whichever direction there's room.
pub data Camera { focus: Vector, extent: Vector }

pub const whole_kitchen = Camera { focus: xy(362.0, 125.0), extent: xy(830.0, 300.0) }

// Shows a shelf and the way to the next. A light bottle can be thrown further than this shows.
pub fn Camera.overlooking(shelf: Shelf) -> Camera {
  if shelf == :fridge {
    return Camera { focus: shelf.start() + xy(16.0, -4.0), extent: xy(110.0, 125.0) }
  }

  Camera { focus: shelf.start() + xy(52.0, 52.0), extent: xy(146.0, 138.0) }
}

// Close enough to watch the water. It looks a little ahead, since it glides along behind.
pub fn Camera.following(bottle: Vector) -> Camera {
  Camera { focus: bottle + xy(6.0, -3.0), extent: xy(74.0, 74.0) }
}

pub fn Camera.is_distant(self) -> Bool { @extent.x > 200.0 }

pub fn Camera.glide(edit self, wanted: Camera, seconds: F64) {
  // A long zoom takes its time, so that it isn't dizzying.
  rate = if @is_distant() { 2.2 } else { 5.0 }
  share = 1.0 - (-rate * seconds).exp()
  @focus = @focus.mix(wanted.focus, share)
  @extent = @extent.mix(wanted.extent, share)
}

// Pixels per centimeter, on a screen of this size.
pub fn Camera.scale(self, screen: Vector) -> F64 { min(screen.x / @extent.x, screen.y / @extent.y) }

pub fn Camera.to_screen(self, point: Vector, screen: Vector) -> Vector {
  offset = (point - @focus) * @scale(screen)
  screen / 2.0 + xy(offset.x, -offset.y)
}

pub fn Camera.to_world(self, pixel: Vector, screen: Vector) -> Vector {
  offset = (pixel - screen / 2.0) / @scale(screen)
  @focus + xy(offset.x, -offset.y)
}

test "the whole extent fits, and up in the kitchen is up on the screen" {
  camera = Camera { focus: xy(100.0, 50.0), extent: xy(100.0, 100.0) }
  screen = xy(800.0, 400.0)
  expect camera.to_screen(xy(110.0, 100.0), screen) == xy(440.0, 0.0)
  expect camera.to_world(xy(440.0, 0.0), screen) == xy(110.0, 100.0)
}
