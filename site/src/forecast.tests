import ./climb { Sips }
import ./geometry { xy }
import ./shell { Shell }

fn target_of(from: Shelf, across: F64, rise: F64, sips: Sips = 8) -> Shelf? {
  Forecast.of(from, Arc.toward(xy(across, rise), sips)).target
}

test "only an arc that comes down on top of a higher shelf has a target" {
  expect target_of(:floor, 33.0, 40.0) == :stool
  expect target_of(:floor, 5.0, 40.0) is none
  expect target_of(:floor, 33.0, 10.0) is none
  expect target_of(:floor, 58.0, 50.0) is none
}

test "the lamp is in the way of a lob from the table" {
  expect target_of(:dining_table, 48.0, 40.0) == :counter
  expect target_of(:dining_table, 48.0, 50.0) is none
}

test "a lighter bottle can reach past the next shelf" {
  expect target_of(:stool, 90.0, 66.0, sips: 4) == :dining_table
  expect target_of(:stool, 90.0, 66.0, sips: 8) is none
}

test "the real bottle follows the path that was forecast" (sips: Sips, flick: toss.Flick) {
  set_time_limit(2m)
  arc = Arc.toward(xy(38.0, 50.0), sips)
  pose = toss.throw(:stool, sips, arc, flick).poses[100]
  body = Shell(pose.center, pose.angle)
  var moment = pose.center * shell.mass
  for drop in pose.water { moment += body.to_world(drop) }
  center_of_mass = moment / (shell.mass + F64(pose.water.size))
  expect (center_of_mass - Forecast.of(:stool, arc).path[100]).length() < 1.0
}

fn is_green(from: Shelf, arc: Arc) -> Bool { Forecast.of(from, arc).target is not none }

test "an arc that's too flat to land, or too near the far edge, isn't green" {
  (from, peak) = each((Shelf.chair, xy(60.0, 29.0)), (Shelf.floor, xy(48.0, 49.0)))
  arc = Arc.toward(peak, 8)
  expect not is_green(from, arc)
}
