import ./bottle { Bottle }
import ./climb { Sips }
import ./pose { Pose }

fn area(loops: [List<Vector>]) -> F64 {
  var total = 0.0
  for points in loops {
    for i, point in points { total += point.cross(points[(i + 1) % points.size]) / 2.0 }
  }

  total
}

test "drops that are close run together, and those that aren't stay apart" {
  expect outlines([]).is_empty()
  expect outlines([xy(0.0, 0.0), xy(1.3, 0.0)]).size == 1
  expect outlines([xy(-4.0, -9.0), xy(0.0, 13.0)]).size == 2
}

test "each sip is drawn as about the same amount of water" {
  sips: Sips = each(1..=8)
  var bottle = Bottle(xy(30.0, 0.0), sips)
  for _ in 0..240 { _ = bottle.tick() }

  // The outline also laps a little way into the plastic, where it's clipped.
  expect (area(outlines(Pose.of(bottle).water)) - 8.5).is_near(17.0 * F64(sips), 2.5)
}
