import ./arc { Arc }
import ./climb { Sips }
import ./forecast { Forecast }
import ./geometry { Block }
import ./toss { release_point }

const message_height = 72.0

fn aiming_view(from: Shelf, sips: Sips, screen_height: F64) -> Camera {
  Camera.overlooking(from, forecast.furthest(from, sips), message_height / screen_height)
}

test "on an upright phone, a skip from the stool shows where it comes down" {
  (camera, screen) = (aiming_view(:stool, 4, 520.0), xy(390.0, 520.0))
  path = Forecast.of(:stool, Arc.toward(xy(93.0, 65.0), 4)).path
  expect camera.to_screen(path[path.size - 1], screen).x < screen.x
}

test "on a laptop, the handle of a skip from the counter is below the message" {
  (camera, screen) = (aiming_view(:counter, 3, 468.0), xy(1366.0, 468.0))
  expect camera.to_screen(release_point(:counter) + xy(79.0, 88.0), screen).y > 90.0
}

// The canvas on a phone either way up, on small ones, and on a laptop. The last two are
// what practice leaves of it on an upright phone.
const screens = [
  xy(390.0, 490.0), xy(556.0, 345.0), xy(360.0, 273.0), xy(280.0, 275.0), xy(1366.0, 466.0),
  xy(390.0, 360.0), xy(360.0, 200.0),
]

// Opposite corners of the bottle, and of the handle and the end mark of each green or amber arc.
fn corners_to_show(from: Shelf, sips: Sips) -> List<Vector> {
  var corners: List<Vector> = [from.start() + xy(-5.0, 0.0), from.start() + xy(5.0, 27.0)]
  for across in 0..130 {
    for rise in 10..130 {
      arc = Arc.toward(xy(F64(across), F64(rise)), sips)
      if arc.across != across or arc.rise != rise { continue }
      Forecast { path, color } = Forecast.of(from, arc)
      shelf = color.target() else continue
      (handle, mark) = (release_point(from) + arc.peak(), xy(path[path.size - 1].x, shelf.top))
      corners.extend([handle - 5.4, handle + 5.4, mark - xy(6.0, 0.0), mark + xy(6.0, 8.5)])
    }
  }

  corners
}

fn span(lengths: [F64]) -> F64 { (lengths.max() else 0.0) - (lengths.min() else 0.0) }

test "every green or amber arc is in view and below the message, in a view that's no wider than that" {
  set_time_limit(5m)
  (from, sips) = (each(Shelf.all.filter(shelf => shelf != :fridge)), each(0..=8))
  corners = corners_to_show(from, sips)
  (width, height) = (span(corners.map(it => it.x)), span(corners.map(it => it.y)))
  for screen in screens {
    camera = aiming_view(from, sips, screen.y)
    clear = Block { left: 0.0, right: screen.x, bottom: message_height, top: screen.y }
    expect corners.all(corner => clear.has(camera.to_screen(corner, screen)))

    // The view has never come closer than 146 by 138 cm, and a margin may take up 12 more.
    closest = min(screen.x / 146.0, screen.y / 138.0)
    fitted = min(screen.x / (width + 12.0), (screen.y - message_height) / (height + 12.0))
    expect min(closest, fitted) <= camera.scale(screen) <= closest
  }
}
