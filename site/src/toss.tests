import math { tau }

// An arc that comes down on the next shelf from about `clearance` above it.
fn arc_to_next(shelf: Shelf, sips: Sips, clearance: F64) -> Arc {
  next = shelf.next() else panic("nothing is above the refrigerator")
  rise = next.top - shelf.top + clearance - 7.0
  distance = min(next.left + 22.0, (next.left + next.right) / 2.0) - shelf.spot
  Arc.toward(xy(distance / (1.0 + (clearance / rise).sqrt()), rise), sips)
}

fn lands(shelf: Shelf, sips: Sips, clearance: F64, flick: Flick) -> Bool {
  film = throw(shelf, sips, arc_to_next(shelf, sips, clearance), flick)
  referee.judge(film.readings) is :landed(reached) and reached == shelf.next()
}

const flicks: List<Int> = List.filled_by(101, flick => flick)

test "no amount of sipping leaves the player stuck on a shelf" {
  set_time_limit(3m)
  shelf = each(Shelf.all.filter(shelf => shelf != :fridge))
  sips = each(0..=8)

  // Starting near a flick that suits this much water only makes the search quicker.
  likely = flicks.sorted_by(flick => (flick - [50, 8, 20, 46, 68, 75, 72, 64, 55][sips]).abs())
  expect [30.0, 26.0, 34.0, 22.0].any(high => likely.any(flick => lands(shelf, sips, high, flick)))
}

test "a bottle with five sips forgives far more flicks than an empty one" {
  set_time_limit(1m)
  expect flicks.count(flick => lands(:floor, 5, 30.0, flick)) >= 14
  expect flicks.count(flick => lands(:floor, 0, 30.0, flick)) <= 5
}

test "any throw keeps its water in, stays out of the furniture and lands only if it stands" (
  from: Shelf,
  sips: Sips,
  across: u8,
  rise: u8,
  flick: Flick,
) {
  set_time_limit(3m)
  film = throw(from, sips, Arc.toward(xy(F64(across), F64(rise)), sips), flick)
  expect (film.poses[0].center - xy(from.spot, from.top + 19.0)).length() < 6.0
  expect_believable(film)
}

test "a hard flick that slams the cap into the shelf spills nothing" {
  expect_believable(throw(:fridge, 3, Arc.toward(xy(0.0, 0.0), 3), 93))
}

fn expect_believable(film: Film) {
  for pose in film.poses {
    expect pose.water.all(drop => shell.walls.all(wall => wall.clearance(drop) > 0.0))
    expect not course.solids.any(solid => solid.block.has(pose.center))
  }

  if referee.judge(film.readings) is :landed(shelf) { expect_standing(film, shelf) }
}

// This goes by the pictures alone, so it checks the readings that the referee was given.
fn expect_standing(film: Film, shelf: Shelf) {
  last = film.poses[film.last_tick()]
  expect film.poses[film.touchdown()].angle - film.poses[0].angle >= tau
  for pose in film.poses {
    if pose.angle - film.poses[0].angle >= tau { break }
    expect not meets_furniture(pose)
  }

  expect shelf.left < last.center.x < shelf.right
  for pose in film.poses[film.poses.size - 96..] {
    expect pose.angle.cos() > 0.999 and (pose.center - last.center).length() < 0.5
    expect (pose.center.y + shell.base_y - shelf.top).abs() < 0.3
  }
}

// What someone would decide from the pictures, knowing nothing of the readings.
fn seen_landing(poses: [Pose]) -> Shelf? {
  turn = try poses.find_where(pose => pose.angle - poses[0].angle >= tau)
  if poses[..turn].any(meets_furniture) { return none }

  rest = poses[poses.size - 96..]
  if not rest.all(pose => pose.angle.cos() > 0.9994 and pose.spin.abs() < 0.15) { return none }
  if (rest[95].center - rest[0].center).length() > 0.8 { return none }

  base = rest[95].center + xy(0.0, shell.base_y)
  Shelf.all.first_where(
    shelf => shelf.left < base.x < shelf.right and base.y.is_near(shelf.top, 0.3)
  )
}

fn meets_furniture(pose: Pose) -> Bool {
  body = Shell(pose.center, pose.angle)
  course.solids.any(
    solid => shell.outline.any(point => solid.block.has(body.to_world(point), margin: 0.05))
  )
}

fn judged_landing(film: Film) -> Shelf? {
  if referee.judge(film.readings) is :landed(shelf) { shelf } else { none }
}

test "the referee counts just the landings that the pictures show" {
  set_time_limit(3m)
  shelf = each(Shelf.all.filter(shelf => shelf != :fridge))
  var landings = 0
  for (sips, clearance) in [(8, 30.0), (3, 26.0), (5, 12.0)] {
    for flick in 0..=100 by 10 {
      film = throw(shelf, sips, arc_to_next(shelf, sips, clearance), Flick(flick))
      expect judged_landing(film) == seen_landing(film.poses)
      if judged_landing(film) is not none { landings += 1 }
    }
  }

  expect landings > 0
}

test "a bottle that ends nearly as a landing does is still a miss" {
  // These finish the turn on the stool, lean on the refrigerator, and still rock at four seconds.
  (from, sips, peak, flick) = each(
    (Shelf.floor, 8, xy(36.0, 25.0), 0),
    (Shelf.spice_rack, 3, xy(42.0, 73.0), 23),
    (Shelf.spice_rack, 0, xy(87.0, 106.0), 86),
  )

  film = throw(from, sips, Arc.toward(peak, sips), flick)
  expect film.poses[film.last_tick()].angle.cos() > 0.999
  expect judged_landing(film) is none and seen_landing(film.poses) is none
}

test "a good throw ends standing on the next shelf" {
  shelf = each(Shelf.all.filter(shelf => shelf != :fridge))
  flick = if shelf == :bookshelf { 46 } else { 55 }
  expect lands(shelf, 8, 30.0, flick)
  expect_standing(throw(shelf, 8, arc_to_next(shelf, 8, 30.0), flick), shelf.next() else :floor)
}

test "a pose between two ticks is between their poses" {
  film = throw(:floor, 1, Arc.toward(xy(30.0, 40.0), 1), 50)
  (before, between, after) = (film.poses[10], film.pose_at(10.25), film.poses[11])
  expect between.angle.is_near(0.75 * before.angle + 0.25 * after.angle, 1e-9)
  expect film.pose_at(1e6) == film.poses[film.last_tick()]
}

test "a film starts at a twentieth of its speed, flies at a quarter, and ends in real time" {
  film = throw(:floor, 8, Arc.toward(xy(30.0, 40.0), 8), 20)
  near_end = F64(film.last_tick() - 20)
  expect film.play(0.0, 10.0) == 0.5
  expect film.play(50.0, 10.0) == 52.5
  expect film.play(near_end, 10.0) == near_end + 10.0
  expect film.play(near_end, 30.0) is none
}
