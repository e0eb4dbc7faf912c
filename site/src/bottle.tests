import math { pi }
import ./course { Shelf }

fn spinning(sips: Sips) -> Bottle {
  var bottle = Bottle(xy(50.0, 250.0), sips)
  bottle.launch(xy(50.0, 250.0), xy(40.0, 200.0), 20.0)
  bottle
}

fn after(take bottle: Bottle, ticks: Int) -> Bottle {
  for _ in 0..ticks { _ = bottle.tick() }
  bottle
}

fn angular_momentum(bottle: Bottle) -> F64 {
  pivot = bottle.center_of_mass()
  body = bottle.shell
  var total = shell.inertia * body.spin + shell.mass * (body.center - pivot).cross(body.velocity)
  for drop in bottle.drops { total += (drop.position - pivot).cross(drop.velocity) }
  total
}

test "in the air, water climbs to the neck and slows the spin by over a third" {
  bottle = after(spinning(each(3..=8)), 120)
  expect bottle.drops.any(drop => bottle.shell.to_local(drop.position).y > shell.shoulder_y)
  expect 0.0 < bottle.shell.spin < 13.3
}

test "an empty bottle keeps its spin" { expect after(spinning(0), 120).shell.spin == 20.0 }

test "nothing brakes the spin, since angular momentum is kept" {
  start = spinning(each(0..=8))
  expect (angular_momentum(after(start, 120)) / angular_momentum(start)).is_near(1.0, 1e-9)
}

test "however the water moves, the center of mass follows a parabola" {
  start = spinning(each(0..=8))

  // In half a second it goes 20 cm across and 100 cm up, and falls 981 / 8 cm.
  moved = after(start, 120).center_of_mass() - start.center_of_mass()
  expect (moved - xy(20.0, -22.6)).length() < 0.6
}

// How high the base gets after a bottle that's dropped from 30 cm has first hit the floor.
fn rebound(sips: Sips) -> F64 {
  var bottle = Bottle(xy(30.0, 30.0), sips)
  while not bottle.tick().is_touching {}

  var highest = 0.0
  for _ in 0..120 {
    _ = bottle.tick()
    highest = max(highest, bottle.shell.center.y + shell.base_y)
  }

  highest
}

test "water deadens an impact that makes an empty bottle bounce" {
  expect rebound(0) > 4.0
  expect rebound(each(2..=8)) < 1.5
}

test "a bottle that's put down is read as still, on its base, on that shelf" {
  shelf = each(Shelf.all)
  var bottle = after(Bottle(shelf.start(), each(0, 3, 8)), 240)
  reading = bottle.tick()
  expect reading.is_touching and reading.is_still and reading.base_on == shelf
}

// Turns a bottle over in the hand, just above the floor, and lets go.
fn put_down(angle: F64, height: F64) -> Bottle {
  var bottle = Bottle(xy(30.0, height + shell.base_y), 0)
  for _ in 0..2 { bottle.carry(xy(30.0, height), angle) }
  after(bottle, 60)
}

test "a bottle that rests on its side or on its cap isn't on its base" {
  var bottle = each(put_down(pi / 2.0, shell.half_width), put_down(pi, shell.cap_y))
  reading = bottle.tick()
  expect reading.is_touching and reading.is_still and reading.base_on is none
}

test "a bottle in the air touches nothing" {
  var bottle = spinning(5)
  reading = bottle.tick()
  expect not reading.is_touching and not reading.is_still and reading.base_on is none
}

test "a bottle that's rocking on the edge of its base isn't on its base" {
  var bottle = Bottle(xy(30.0, 0.4), 0)
  for _ in 0..2 { bottle.carry(xy(30.0, 10.4), 0.1) }
  reading = bottle.tick()
  expect reading.is_touching and reading.base_on is none
}
