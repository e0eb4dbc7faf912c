import ./arc { Arc }
import ./climb { Sips }
import ./forecast { Forecast }
import ./geometry { xy }
import ./toss { Flick }

fn thrown(from: Shelf, sips: Sips, arc: Arc, flick: Flick) -> Outcome {
  Outcome.of(toss.throw(from, sips, arc, flick), from, Forecast.of(from, arc).color)
}

fn from_floor(across: F64, rise: F64, flick: Flick, sips: Sips = 8) -> Outcome {
  thrown(:floor, sips, Arc.toward(xy(across, rise), sips), flick)
}

test "the advice about any flick points toward the ones that land" {
  flick = each(0..=20) * 5
  outcome = from_floor(34.0, 45.0, flick)
  match flick {
    0..=50 => expect outcome is :under_turned(_)
    55 | 60 => expect outcome == :climbed(:stool, 1)
    else => expect outcome is :over_turned(_)
  }
}

test "a lean is measured from one flip, unless a second was nearly made" {
  leans = [90.0, 340.0, 355.0, 400.0, 600.0, 700.0].map(angle => judge_lean(angle.to_radians()))
  expect leans == [
    :under_turned(270), :under_turned(20), :toppled, :over_turned(40), :over_turned(240),
    :under_turned(20),
  ]
}

test "an arc that falls short is off target, unless the bottle lands anyway" {
  expect from_floor(5.0, 30.0, 40) == :off_target
  expect from_floor(5.0, 30.0, 58) == :no_higher(:floor)
}

test "a light bottle can land a double flip" {
  expect from_floor(32.0, 45.0, 91, sips: 2) == :climbed(:stool, 2)
  expect Outcome.climbed(:stool, 2).headline() == "2 flips onto the step stool!"
}

test "a bottle that finishes its turn on the shelf stands there, and doesn't count" {
  expect from_floor(36.0, 25.0, 0) is :short_of_a_turn(degrees) and degrees < 360
}

test "a lob from the table hits the lamp" {
  expect thrown(:dining_table, 8, Arc.toward(xy(38.0, 70.0), 8), 50) == :hit_lamp
}

test "a headline says which way the bottle was out" {
  expect Outcome.under_turned(40).headline() == "40° short of upright"
  expect Outcome.over_turned(25).headline() == "25° past upright"
}
