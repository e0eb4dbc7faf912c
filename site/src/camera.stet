// Which part of the kitchen the canvas shows.
import ./course { Shelf }
import ./geometry { Vector, xy }

// The camera shows at least `extent` around `focus`, and more in whichever direction there's room.
// It's distant while it shows the whole kitchen, and until it has nearly come in from there.
pub data Camera { focus: Vector, extent: Vector, is_distant: Bool = false }

pub const whole_kitchen = Camera {
  focus: xy(362.0, 125.0),
  extent: xy(830.0, 300.0),
  is_distant: true,
}

// The closest view for aiming, and how much of it is behind the bottle and below it.
const closest = xy(146.0, 138.0)
const widest_margin = xy(21.0, 17.0)

// Those margins shrink to these before the view widens.
const narrowest_margin = xy(12.0, 8.0)

// Room for an end mark, and for a handle.
const marker_room = xy(8.0, 7.0)

// Shows the bottle and the arcs that go as far as `furthest` from it. They're kept out of the top
// of the screen, of which the message covers this share.
pub fn Camera.overlooking(shelf: Shelf, furthest: Vector, covered: F64) -> Camera {
  if shelf == :fridge {
    return Camera { focus: shelf.start() + xy(16.0, -9.0), extent: xy(110.0, 125.0) }
  }

  ahead = furthest + marker_room
  clear = xy(1.0, 1.0 - covered)
  extent = closest.max((ahead + narrowest_margin) / clear)
  margin = widest_margin.min(extent * clear - ahead)
  Camera { focus: shelf.start() - margin + extent / 2.0, extent }
}

// Close enough to watch the water. It looks a little ahead, since it glides along behind.
pub fn Camera.following(bottle: Vector) -> Camera {
  Camera { focus: bottle + xy(6.0, -3.0), extent: xy(74.0, 74.0) }
}

// The camera has nearly come in once it shows no more than this beyond the view for aiming.
const near_enough = 54.0

pub fn Camera.glide(edit self, wanted: Camera, seconds: F64) {
  // A long zoom takes its time, so that it isn't dizzying.
  rate = if @is_distant { 2.2 } else { 5.0 }
  share = 1.0 - (-rate * seconds).exp()
  @focus = @focus.mix(wanted.focus, share)
  @extent = @extent.mix(wanted.extent, share)
  is_near = @extent.x <= max(wanted.extent.x, closest.x) + near_enough
  @is_distant = wanted.is_distant or (@is_distant and not is_near)
}

// Pixels per centimeter, on a screen of this size.
pub fn Camera.scale(self, screen: Vector) -> F64 { min(screen.x / @extent.x, screen.y / @extent.y) }

pub fn Camera.to_screen(self, point: Vector, screen: Vector) -> Vector {
  offset = (point - @focus) * @scale(screen)
  screen / 2.0 + xy(offset.x, -offset.y)
}

pub fn Camera.to_world(self, pixel: Vector, screen: Vector) -> Vector {
  offset = (pixel - screen / 2.0) / @scale(screen)
  @focus + xy(offset.x, -offset.y)
}

test "the whole extent fits, and up in the kitchen is up on the screen" {
  camera = Camera { focus: xy(100.0, 50.0), extent: xy(100.0, 100.0) }
  screen = xy(800.0, 400.0)
  expect camera.to_screen(xy(110.0, 100.0), screen) == xy(440.0, 0.0)
  expect camera.to_world(xy(440.0, 0.0), screen) == xy(110.0, 100.0)
}
