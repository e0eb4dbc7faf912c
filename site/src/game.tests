import json
import random

fn resumed(shelf: Shelf, sips: Int) -> Game {
  Game(json.decode<Climb>("\{\"shelf\":\"{shelf.name}\",\"sips\":{sips},\"throws\":0}"))
}

fn Game.wait(edit self, seconds: F64) {
  for _ in 0..(seconds * 20.0).round().to_int_clamped() { @advance(0.05) }
}

// Waits, and takes each sip when it's due, as the page does.
fn Game.sip_for(edit self, seconds: F64) {
  for _ in 0..(seconds * 20.0).round().to_int_clamped() {
    if @is_sip_due() { @handle(:sip) }
    @advance(0.05)
  }
}

fn Game.play(edit self, flick: Flick) {
  @handle(:set_flick(flick))
  @handle(:throw)
  while @phase is :swinging(_) | :flying(_) { @advance(0.05) }
  @wait(1.1)
}

fn Game.stands_at(self, x: F64, y: F64) -> Bool {
  pose = @pose()
  (pose.center - xy(x, y + 10.0)).length() < 0.01 and pose.angle.cos() > 0.9999
}

test "a landing moves up, and a miss comes back to that shelf" {
  var game = Game(Climb())
  game.play(62)
  expect game.shelf() == :stool and game.stands_at(104.0, 22.0)
  game.play(20)
  expect game.shelf() == :stool and game.stands_at(104.0, 22.0)
  expect game.climb.throws == 2 and game.pose().water.size == 80
}

test "a light bottle can skip a shelf that a full one falls short of" {
  (from, to, sips, peak, flick) = each(
    (Shelf.floor, Shelf.chair, 3, xy(74.0, 74.0), 38),
    (Shelf.stool, Shelf.dining_table, 4, xy(94.0, 67.0), 63),
    (Shelf.counter, Shelf.spice_rack, 3, xy(79.0, 88.0), 97),
    (Shelf.microwave, Shelf.bookshelf, 4, xy(73.0, 84.0), 50),
    (Shelf.spice_rack, Shelf.fridge, 3, xy(77.0, 59.0), 56),
  )

  var light = resumed(from, sips), full = resumed(from, 8)
  light.handle(:aim(peak))
  light.play(flick)
  expect light.shelf() == to and light.stands_at(to.spot, to.top) and light.climb.throws == 1

  full.handle(:aim(peak))
  full.play(flick)
  expect to.is_above(full.shelf())
}

test "a flight can't be changed, and doesn't give away its result" {
  var game = Game(Climb())
  game.handle(:set_flick(62))
  game.handle(:throw)
  game.wait(1.0)
  before = copy game
  game.handle(each(Input.sip, :throw, :set_flick(5), :aim(xy(5.0, 50.0))))
  expect game == before and game.shelf() == :floor

  game.handle(:skip)
  expect game.shelf() == :stool
}

test "a sip drains ten drops, and another has to wait for it" {
  var game = Game(Climb())
  game.wait(5.0)
  game.handle(:sip)
  game.handle(:sip)
  expect game.pose().has_straw
  game.wait(1.0)
  expect not game.pose().has_straw
  expect game.climb.sips == 7 and game.pose().water.size == 70 and game.can_sip()
}

test "on any shelf below the top, every sip can be drunk, and each is down within a second" {
  shelf = each(Shelf.all.filter(shelf => shelf != :fridge))
  var game = resumed(shelf, 8)
  for left in reverse 0..8 {
    game.handle(:sip)
    game.wait(0.8)
    expect game.climb.sips == left and game.pose().water.size == 10 * left
    expect game.can_sip() == (left > 0)
  }
}

test "a throw in the middle of a sip has the whole sip gone" {
  var game = Game(Climb())
  game.handle(:sip)
  game.handle(:throw)
  game.wait(0.4)
  expect game.phase is :flying(_) and game.pose().water.size == 70 and not game.is_sipping()
}

test "a wind-up waits for the backswing, rises for two seconds, and falls again" {
  expect [0.0, 70.0, 310.0, 550.0, 670.0, 1030.0, 1078.0].map(wound_flick)
    == [0, 0, 50, 100, 75, 0, 10]
}

test "a miss is remembered only for its own arc, water and shelf" {
  var game = Game(Climb())
  game.play(20)
  game.handle(:aim(xy(30.0, 50.0)))
  expect game.similar_misses().is_empty()
  game.handle(:aim(first_peak))
  expect game.similar_misses().map(miss => miss.flick) == [20]

  if each(true, false) { game.handle(:sip) } else { game.play(62) }
  expect game.similar_misses().is_empty()
}

test "a replay after a sip shows the water that was thrown, and gives none back" {
  var game = Game(Climb())
  game.play(62)
  game.handle(:sip)
  game.handle(:pause_at(0))
  game.wait(1.1)
  expect game.pose().water.size == 80 and game.climb.sips == 7

  game.handle(:skip)
  expect game.pose().water.size == 70
}

type Step = press(Input) | frames(count: u8) | throw_well
type Steps = List<Step> where it.size <= 12

test "after any play, the bottle is back on the last shelf reached, with all its water" (
  steps: Steps,
) {
  set_time_limit(3m)
  var game = Game(Climb()), thrown_sips = 0
  for step in steps {
    throws = game.climb.throws
    match step {
      :press(input) => game.handle(input)
      :frames(count) => game.wait(F64(count % 32) * 0.05)
      :throw_well => game.play(62)
    }

    if game.climb.throws > throws { thrown_sips = game.climb.sips }
    if game.phase is :replaying(_) | :paused(_) {
      expect game.pose().water.size == 10 * thrown_sips
    } else {
      // Only a sip that's going down can make the picture differ from the count.
      expect game.is_sipping() or game.pose().water.size == 10 * game.climb.sips
    }
  }

  game.handle(:stop_wind_up_or_replay)
  game.wait(0.5)
  game.handle(:skip)
  game.wait(1.1)
  shelf = game.climb.shelf
  expect game.phase is :aiming and game.stands_at(shelf.spot, shelf.top)
  expect game.pose().water.size == 10 * game.climb.sips
}

fn practicing(shelf: Shelf, sips: Sips, peak: Vector) -> Game {
  var game = Game(Climb()).practice()
  game.pick(shelf, sips)
  game.handle(:aim(peak))
  game
}

test "practice begins with the climb's shelf, water and arc, or after a win, with a new climb's" {
  (shelf, expected) = each((Shelf.chair, (Shelf.chair, 3, 79.0)), (:fridge, (:floor, 8, 33.0)))
  var game = resumed(shelf, 3)
  game.handle(:aim(xy(79.0, 88.0)))
  practice = game.practice()
  expect (practice.shelf(), practice.climb.sips, practice.arc.peak().x) == expected
}

test "a practice throw is the climb's throw, but the bottle comes back with its arc" {
  (from, sips, peak, flick, landed) = each(
    (Shelf.chair, 8, xy(40.0, 48.0), 57, 1),
    (Shelf.chair, 8, xy(40.0, 48.0), 30, 0),
    (Shelf.counter, 3, xy(79.0, 88.0), 35, 1),
    (Shelf.bookshelf, 8, xy(39.0, 67.0), 49, 1),
  )

  var practice = practicing(from, sips, peak), game = resumed(from, sips)
  game.handle(:aim(peak))
  game.play(flick)
  practice.play(flick)
  expect practice.attempt == game.attempt
    and practice.mode == :practicing(Tally { landed, thrown: 1 })
  expect practice.stands_at(from.spot, from.top) and practice.arc.peak() == peak
  expect practice.shelf() == from and not practice.is_won()
}

fn aim_any_green_arc(edit rng: random.Rng) -> Game {
  loop {
    (from, sips) = (Shelf.all[rng.below(8)], Sips(rng.below(9)))
    arc = Arc.toward(xy(F64(rng.below(125)), F64(rng.below(125))), sips)
    if Forecast.of(from, arc).color is :green(_) { return practicing(from, sips, arc.peak()) }
  }
}

test "a bottle that falls over on a green arc is told how it leaned, unless it hit the lamp" {
  set_time_limit(5m)
  var rng = random.new(1)
  for _ in 0..100 {
    var game = aim_any_green_arc(edit rng)
    game.handle(:set_flick(Flick(rng.below(101))))
    game.handle(:throw)
    while game.phase is :swinging(_) { game.advance(0.05) }

    Attempt { film, outcome, .. } = game.attempt else panic("the bottle has been let go")
    is_standing = referee.judge(film.readings) is not :not_standing
    degrees = film.poses[film.touchdown()].angle.to_degrees()
    is_upright_after = match outcome {
      :under_turned(short) => (degrees + F64(short)).to_radians().cos() > 0.999
      :over_turned(past) => (degrees - F64(past)).to_radians().cos() > 0.999
      :toppled => degrees.to_radians().cos() > 0.97
      else => false
    }

    expect outcome is not :off_target
    expect is_standing or outcome is :hit_lamp or is_upright_after
  }
}

test "the tally and the marks last until the shelf or the water changes, and the replay longer" {
  var game = practicing(:floor, 8, first_peak)
  for flick in [20, 62] { game.play(flick) }
  game.pick(:floor, 8)
  expect game.mode == :practicing(Tally { landed: 1, thrown: 2 })
    and game.similar_misses().size == 1

  match each("sip", "water", "shelf") {
    "sip" => game.handle(:sip)
    "water" => game.pick(:floor, 2)
    else => game.pick(:chair, 8)
  }

  expect game.mode == :practicing(Tally {}) and game.similar_misses().is_empty()
  game.handle(:pause_at(0))
  expect game.pose().water.size == 80
}

test "a heavier bottle pulls the arc in, and shows all its water at once" {
  var game = practicing(:stool, 4, xy(93.0, 65.0))
  game.pick(:stool, 8)
  expect game.arc.peak() == xy(72.0, 50.0) and game.pose().water.size == 80
}

test "a level reached by its drop gives the same throw as one reached by Take a sip" {
  set_time_limit(2m)
  level = each(1..=7)
  var chosen = Game(Climb()), sipped = Game(Climb())
  chosen.handle(:head_for(level))
  chosen.sip_for(6.0)
  for _ in level..8 {
    sipped.handle(:sip)
    sipped.wait(1.0)
  }

  chosen.play(55)
  sipped.play(55)
  expect chosen.climb.sips == level and chosen.climb == sipped.climb
  expect chosen.attempt is not none and chosen.attempt == sipped.attempt
}

test "a goal ends with a drop at or above the level, a wind-up, a throw or a replay, and no more" {
  set_time_limit(2m)
  (input, level) = each(
    (Input.stop_sips, 7),
    (Input.head_for(7), 7),
    (Input.wind_up(:space), 7),
    (Input.throw, 7),
    (Input.replay, 7),
    (Input.pause_at(3), 7),
    (Input.head_for(6), 6),
    (Input.head_for(4), 4),
    (Input.head_for(8), 7),
    (Input.aim(xy(30.0, 50.0)), 5),
    (Input.set_flick(9), 5),
    (Input.sip, 5),
    (Input.stop_wind_up_or_replay, 5),
  )

  var game = Game(Climb())
  game.play(20)
  game.handle(:head_for(5))
  game.sip_for(0.2)
  game.handle(input)
  game.handle(:stop_wind_up_or_replay)
  game.wait(0.5)
  game.handle(:skip)
  game.sip_for(4.0)
  expect game.phase is :aiming and game.climb.sips == level and game.goal is none
}

test "any pick in practice ends a goal, even of what's already picked" {
  (shelf, sips) = each((Shelf.floor, 7), (Shelf.floor, 8), (Shelf.floor, 6), (Shelf.chair, 7))
  var game = practicing(:floor, 8, first_peak)
  game.handle(:head_for(2))
  game.sip_for(0.2)
  game.pick(shelf, sips)
  game.sip_for(2.0)
  expect game.climb.sips == sips
}
