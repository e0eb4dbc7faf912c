import ./arc { Arc }
import ./forecast { Forecast }
import ./toss { release_point }

test "on an upright phone, a skip from the stool shows where it comes down" {
  (camera, screen) = (Camera.overlooking(:stool), xy(390.0, 520.0))
  path = Forecast.of(:stool, Arc.toward(xy(93.0, 65.0), 4)).path
  expect camera.to_screen(path[path.size - 1], screen).x < screen.x
}

test "on a laptop, the handle of a skip from the counter is below the message" {
  (camera, screen) = (Camera.overlooking(:counter), xy(1366.0, 468.0))
  expect camera.to_screen(release_point(:counter) + xy(79.0, 88.0), screen).y > 90.0
}
