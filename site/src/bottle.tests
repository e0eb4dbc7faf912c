fn spinning(sips: Sips) -> Bottle {
  var bottle = Bottle(xy(50.0, 250.0), sips)
  bottle.launch(xy(40.0, 200.0), 20.0)
  bottle
}

fn after(take bottle: Bottle, ticks: Int) -> Bottle {
  for _ in 0..ticks { bottle.tick() }
  bottle
}

fn angular_momentum(bottle: Bottle) -> F64 {
  pivot = bottle.center_of_mass()
  body = bottle.shell
  var total = shell.inertia * body.spin + shell.mass * (body.center - pivot).cross(body.velocity)
  for drop in bottle.drops { total += (drop.position - pivot).cross(drop.velocity) }
  total
}

test "in the air, water climbs to the neck and slows the spin by over a third" {
  bottle = after(spinning(each(3..=8)), 120)
  expect bottle.drops.any(drop => bottle.shell.to_local(drop.position).y > shell.shoulder_y)
  expect 0.0 < bottle.shell.spin < 13.3
}

test "an empty bottle keeps its spin" { expect after(spinning(0), 120).shell.spin == 20.0 }

test "nothing brakes the spin, since angular momentum is kept" {
  start = spinning(each(0..=8))
  expect (angular_momentum(after(start, 120)) / angular_momentum(start)).is_near(1.0, 1e-9)
}

test "however the water moves, the center of mass follows a parabola" {
  start = spinning(each(0..=8))

  // In half a second it goes 20 cm across and 100 cm up, and falls 981 / 8 cm.
  moved = after(start, 120).center_of_mass() - start.center_of_mass()
  expect (moved - xy(20.0, -22.6)).length() < 0.6
}
