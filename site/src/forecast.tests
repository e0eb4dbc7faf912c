import random
import ./climb { Sips }
import ./geometry { xy }
import ./shell { Shell }

fn target_of(from: Shelf, across: F64, rise: F64, sips: Sips = 8) -> Shelf? {
  Forecast.of(from, Arc.toward(xy(across, rise), sips)).color.target()
}

test "only an arc that comes down on top of a higher shelf has a target" {
  expect target_of(:floor, 33.0, 40.0) == :stool
  expect target_of(:floor, 5.0, 40.0) is none
  expect target_of(:floor, 33.0, 10.0) is none
  expect target_of(:floor, 58.0, 50.0) is none
}

test "the lamp is in the way of a lob from the table" {
  expect target_of(:dining_table, 48.0, 40.0) == :counter
  expect target_of(:dining_table, 48.0, 50.0) is none
}

test "a lighter bottle can reach past the next shelf" {
  expect target_of(:stool, 90.0, 66.0, sips: 4) == :dining_table
  expect target_of(:stool, 90.0, 66.0, sips: 8) is none
}

test "the real bottle follows the path that was forecast" (sips: Sips, flick: toss.Flick) {
  set_time_limit(2m)
  arc = Arc.toward(xy(38.0, 50.0), sips)
  pose = toss.throw(:stool, sips, arc, flick).poses[100]
  body = Shell(pose.center, pose.angle)
  var moment = pose.center * shell.mass
  for drop in pose.water { moment += body.to_world(drop) }
  center_of_mass = moment / (shell.mass + F64(pose.water.size))
  expect (center_of_mass - Forecast.of(:stool, arc).path[100]).length() < 1.0
}

fn is_green(from: Shelf, arc: Arc) -> Bool { Forecast.of(from, arc).color is :green(_) }

test "an arc that's too flat to land, or too near an edge, isn't green" {
  (from, peak, expected) = each(
    (Shelf.chair, xy(60.0, 29.0), Flaw.too_flat),
    (Shelf.floor, xy(48.0, 49.0), Flaw.too_long),
    (Shelf.floor, xy(21.0, 50.0), Flaw.too_short),
  )

  arc = Arc.toward(peak, 8)
  expect Forecast.of(from, arc).color is :amber(_, flaw) and flaw == expected
}

test "these good arcs are green, and land" {
  (from, sips, peak, flick, to) = each(
    (Shelf.floor, 8, xy(33.0, 40.0), 62, Shelf.stool),
    (Shelf.chair, 8, xy(40.0, 48.0), 57, Shelf.dining_table),
    (Shelf.spice_rack, 8, xy(27.0, 39.0), 59, Shelf.bookshelf),
    (Shelf.bookshelf, 8, xy(39.0, 67.0), 49, Shelf.fridge),
    (Shelf.stool, 4, xy(93.0, 65.0), 68, Shelf.dining_table),
  )

  arc = Arc.toward(peak, sips)
  expect arc.peak() == peak and is_green(from, arc)
  expect referee.judge(toss.throw(from, sips, arc, flick).readings) == :landed(to)
}

test "a full bottle has a green arc from every shelf, and so every bottle has" {
  from = each(Shelf.all.filter(shelf => shelf != :fridge))
  arcs = List.filled_by(30, i => Arc.toward(xy(25.0 + F64(i), 68.0 - F64(i)), 8))
  expect arcs.any(arc => is_green(from, arc))
}

// An arc that comes down on a higher shelf, and how many flicks land it, counting up to five.
data Trial { is_green: Bool, landings: Int }

fn try_random_arc(edit rng: random.Rng) -> Trial {
  loop {
    (from, sips) = (Shelf.all[rng.below(8)], Sips(rng.below(9)))
    peak = xy(F64(rng.below(125)), F64(rng.below(125)))
    arc = Arc.toward(peak, sips)
    if arc.peak() != peak or Forecast.of(from, arc).color is :plain { continue }
    return Trial { is_green: is_green(from, arc), landings: count_landings(from, sips, arc) }
  }
}

fn count_landings(from: Shelf, sips: Sips, arc: Arc) -> Int {
  var landings = 0

  // Stepping by 13 still tries every flick, and comes to those that land sooner.
  for step in 0..=100 {
    verdict = referee.judge(toss.throw(from, sips, arc, toss.Flick(step * 13 % 101)).readings)
    if verdict is :landed(shelf) and shelf.is_above(from) { landings += 1 }
    if landings == 5 { break }
  }

  landings
}

test "nine green arcs in ten can be landed, and four in five that land easily are green" {
  set_time_limit(10m)
  var rng = random.new(1)
  trials = List.filled_by(100, _ => try_random_arc(edit rng))
  (green, easy) = (trials.filter(it => it.is_green), trials.filter(it => it.landings == 5))
  expect 10 * green.count(it => it.landings == 0) <= green.size
  expect 5 * easy.count(it => it.is_green) >= 4 * easy.size
}
