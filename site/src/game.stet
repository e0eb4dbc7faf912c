// One climb or practice as it's played: what each input does, and what happens as time passes.
import ./arc { Arc }
import ./bottle { Bottle }
import ./climb { Climb, Sips }
import ./course { Shelf }
import ./forecast { ArcColor, Forecast }
import ./geometry { Vector, xy }
import ./hand { Hand }
import ./landings { Landing }
import ./outcome { Outcome }
import ./pose { Pose }
import ./referee { ticks_per_second }
import ./toss { Film, Flick, backswing_ticks }
import ./water { drops_per_sip }

// What the player holds a wind-up with.
pub type Grip = space | enter | pointer(id: Int)

// A flick is either timed, by `wind_up` and `release`, or chosen, by `set_flick` and `throw`.
pub type Input =
  | aim(peak: Vector)
  | wind_up(Grip)
  | release(Grip)
  | set_flick(Flick)
  | throw
  | skip
  | replay
  | pause_at(tick: Int)
  | sip
  | head_for(level: Sips)
  // Neither of these stops a swing or a flight, since nothing does.
  | stop_sips
  | stop_wind_up_or_replay

// Winding goes on until the player lets go, and swinging ends by itself with the backswing.
pub type Phase =
  | aiming
  | winding(ticks: F64, grip: Grip)
  | swinging(ticks: F64)
  | flying(tick: F64)
  | replaying(tick: F64)
  | paused(tick: F64)

pub data Attempt { from: Shelf, color: ArcColor, film: Film, outcome: Outcome }

pub data Miss { arc: Arc, flick: Flick, outcome: Outcome }

// The practice throws from one shelf with one amount of water, whose flights have ended.
pub data Tally { landed: Size = 0, thrown: Size = 0 }

fn Tally.count(edit self, has_landed: Bool) {
  @thrown += 1
  if has_landed { @landed += 1 }
}

pub type Mode = climbing | practicing(Tally)

pub type Game {
  // First is what the rules go by.
  pub readonly mode: Mode,
  // This includes the throw that's being shown, so that leaving early can't undo a miss.
  // In practice, it's only the chosen shelf and the water.
  pub readonly climb: Climb,
  pub readonly phase: Phase = :aiming,
  pub readonly arc: Arc,
  pub readonly flick: Flick = 0,
  // The level of the drop that was chosen, until the water gets there or the sips are stopped.
  pub readonly goal: Sips? = none,
  // The latest throw began with a wind-up. Steady hand may have been turned on or off since.
  pub readonly is_timed: Bool = false,
  pub readonly attempt: Frozen<Attempt>? = none,

  // These move the picture, and also set the pace: a sip waits for the hand's bottle to drain, and
  // Throw waits for a moment after a film.
  hand: Hand,
  // The part of one of the hand's ticks that the last frame left over.
  spare_ticks: F64 = 0.0,
  pub readonly seconds_since_film: F64 = grace_seconds,

  // The rest is only for show.
  seconds_since_aim: F64 = reach_seconds,
  // The misses from this shelf, with this much water.
  misses: List<Miss> = [],
  // The last wind-up was let go before the flick had begun to build.
  pub readonly was_hasty: Bool = false,
}
  // No throw is under way at the top, so nothing can add to a finished climb's score.
  claim if @climb.is_finished() { @phase is not :winding(_, _) | :swinging(_) }
  claim if @phase is :flying(_) | :replaying(_) | :paused(_) { @attempt is not none }
  claim if @phase is :winding(_, _) { @is_timed }
  claim if @attempt is some(attempt) { attempt.from != :fridge }

  // Between throws, the bottle shows all of the climb's water, and at most one sip that's going.
  claim 0 <= @hand.bottle.drops.size - @climb.sips * drops_per_sip <= drops_per_sip

  // No goal outlasts the start of a wind-up, a throw or a replay, and none calls for a refill.
  claim if @goal is some(level) {
    @phase is :aiming and level < @climb.sips and @climb.shelf != :fridge
  }

  claim every pub method except [handle, pick] { @goal == old @goal }

  // The player stands on the shelf that was cheered for, or after a miss, where they threw from.
  claim if @mode is :climbing and @attempt is some(attempt) {
    @climb.shelf == match attempt.outcome {
      :climbed(shelf, _) => shelf
      else => attempt.from
    }
  }

  // Practice is never won, and never turns into a climb.
  claim if @mode is :practicing(_) { @climb.shelf != :fridge }
  claim every pub method { @is_practice() == old @is_practice() }

  // Only an input drinks and only a frame throws, whatever methods are added later. `pick` does
  // nothing in a climb.
  claim every pub method except [handle, pick] { @climb.sips == old @climb.sips }
  claim every pub method except [advance, pick] {
    @climb.shelf == old @climb.shelf and @climb.throws == old @climb.throws
  }

// For this long after a film, a press was probably meant to skip it, and not to throw again.
const grace_seconds = 0.4

// The limit of the player's reach shows for this long after the arc has moved.
const reach_seconds = 1.0

// The first arc comes down on the stool, so a new player has only the flick to learn.
const first_peak = xy(33.0, 40.0)

// While the player winds up, the flick takes two seconds to go from 0 to 100, and then falls again.
const ticks_per_flick = 4.8

fn wound_flick(ticks: F64) -> Flick {
  swept = (max(ticks - F64(backswing_ticks), 0.0) / ticks_per_flick).floor_mod(200.0)
  min(swept, 200.0 - swept).round().to_int_clamped(0, 100)
}

pub fn Game.new(climb: Climb) -> Game {
  claim result.climb == climb and result.phase is :aiming and result.attempt is none
  claim not result.is_sipping() and not result.is_practice() and result.goal is none

  set_up(:climbing, climb)
}

// The practice that begins from this climb.
pub fn Game.practice(self) -> Game {
  claim result.mode == :practicing(Tally {}) and result.phase is :aiming and result.goal is none
  claim (result.climb.shelf, result.climb.sips, result.arc)
    == if @climb.shelf == :fridge {
      (Shelf.floor, 8, Arc.toward(first_peak, 8))
    } else {
      (@climb.shelf, @climb.sips, @arc)
    }

  mode = Mode.practicing(Tally {})
  if @climb.is_finished() { return set_up(mode, Climb()) }
  Game { ..set_up(mode, Climb.for_practice(@climb.shelf, @climb.sips)), arc: @arc, flick: @flick }
}

fn set_up(mode: Mode, climb: Climb) -> Game {
  proved require mode is :climbing or climb.shelf != :fridge

  hand = Hand(Bottle(climb.shelf.start(), climb.sips))
  Game { mode, climb, arc: Arc.toward(first_peak, climb.sips), hand }
}

// Chooses the shelf and the water to practice with.
pub fn Game.pick(edit self, shelf: Shelf, sips: Sips) {
  spec is_allowed = old @is_practice() and not old @is_throwing() and shelf != :fridge
  spec is_taken = is_allowed and (shelf != old @climb.shelf or sips != old @climb.sips)
  claim if not is_taken { identical(self, Game { ..old self, goal: @goal }) }
  claim @goal == if is_allowed { none } else { old @goal }
  claim if is_taken {
    @climb.shelf == shelf
      and @climb.sips == sips
      and @arc == Arc.toward((old @arc).peak(), sips)
      and @mode == :practicing(Tally {})
  }

  if not @is_practice() or @is_throwing() or shelf == :fridge { return }
  @goal = none
  if shelf == @climb.shelf and sips == @climb.sips { return }

  @phase = :aiming
  @climb = Climb.for_practice(shelf, sips)
  @hand = Hand(Bottle(shelf.start(), sips))
  @aim(@arc.peak())
  @forget_throws()
}

pub fn Game.handle(edit self, input: Input) {
  // Water decreases only when the player drinks, and then by exactly one sip.
  spec drinks = input is :sip and old @can_sip()
  claim @climb.sips == old @climb.sips - (if drinks { 1 } else { 0 })
  claim @is_sipping() == (drinks or old @is_sipping())

  // Only a drop sets a goal. It lasts while the player aims, until it's reached or they stop it.
  claim @goal == match input {
    :head_for(level) if old @can_choose(level) => if level < @climb.sips { level } else { none }
    :stop_sips => none
    else => if @phase is :aiming and old @goal != @climb.sips { old @goal } else { none }
  }

  // Whichever drop is pressed, the sips never go on toward one that was pressed before it.
  claim if input is :head_for(level) { @goal is none or @goal == level }

  // A goal leaves no other trace, so it can't change a throw.
  claim if input is :head_for(_) | :stop_sips { identical(self, Game { ..old self, goal: @goal }) }

  // A swing starts when the player asks for one, and only then. Nothing stops it.
  claim (@phase is :swinging(_)) == match (old @phase, input) {
    (:aiming, :throw) => not old @climb.is_finished() and old @seconds_since_film >= grace_seconds
    (:winding(ticks, held), :release(lifted)) => lifted == held and ticks >= F64(backswing_ticks)
    (before, _) => before is :swinging(_)
  }

  claim if old @phase is :swinging(_) { identical(self, old self) }

  // A wind-up that's stopped is over, so letting go afterward starts no swing.
  claim if input is :stop_wind_up_or_replay
      and old @phase is :winding(_, _) | :replaying(_) | :paused(_) {
    @phase is :aiming
  }

  // A throw is timed if, and only if, it comes of letting go of a wind-up.
  claim if @phase is :swinging(_) and old @phase is not :swinging(_) {
    @is_timed == (input is :release(_))
  }

  // A wind-up belongs to the finger or key that began it, and no other can end it or take it over.
  claim if old @phase is :winding(_, held)
      and input != :release(held)
      and input is not :stop_wind_up_or_replay {
    identical(self, old self)
  }

  claim if @phase is :winding(_, held) and old @phase is not :winding(_, _) {
    input == :wind_up(held)
  }

  // The arc and the flick change only when the player sets them, and not on the way to a throw.
  claim @arc == match (old @phase, input) {
    (:aiming, :aim(peak)) => Arc.toward(peak, @climb.sips)
    else => old @arc
  }

  claim @flick == match (old @phase, input) {
    (:aiming, :set_flick(flick)) => flick
    else => old @flick
  }

  // No input starts a flight or changes its film, so a replay or a skip is never another throw.
  claim if @phase is :flying(_) { identical(self, old self) }
  claim identical(@attempt, old @attempt)

  match (@phase, input) {
    (_, :wind_up(_) | :throw) if @is_won() => {}
    (:aiming, :aim(peak)) => @aim(peak)
    (:aiming, :wind_up(grip)) => @swing_back(:winding(0.0, grip))
    (:winding(done, held), :release(lifted)) if lifted == held => @release(done)
    (:winding(_, _), :stop_wind_up_or_replay) => @put_down()
    (:aiming, :set_flick(flick)) => @flick = flick
    (:aiming, :throw) if @seconds_since_film >= grace_seconds => @swing_back(:swinging(0.0))
    (:flying(_), :skip) => @finish_flight()
    (:replaying(_) | :paused(_), :skip | :stop_wind_up_or_replay) => @leave_film()
    (_, :replay) if @can_replay() => @show_film(:replaying(0.0))
    (_, :pause_at(tick)) if @can_replay() => @show_film(:paused(F64(tick)))
    (_, :sip) if @can_sip() => @sip()
    (_, :head_for(level)) if @can_choose(level) => @head_for(level)
    (_, :stop_sips) => @goal = none
    else => {}
  }
}

pub fn Game.advance(edit self, seconds: F64) {
  claim if @is_sipping() { old @is_sipping() }
  claim @climb.shelf.top >= (old @climb.shelf).top

  // The end of a swing lets the bottle go. That starts one flight and in a climb counts one throw,
  // and nothing else does either.
  spec lets_go = old @phase is :swinging(done) and not (done < F64(backswing_ticks))
  spec counts = lets_go and not old @is_practice()
  claim lets_go == (@phase is :flying(_) and old @phase is not :flying(_))
  claim (@phase is :swinging(_)) == (old @phase is :swinging(_) and not lets_go)
  claim if counts { @climb.throws == old @climb.throws + 1 } else { @climb == old @climb }
  claim if not lets_go { identical(@attempt, old @attempt) }

  // One throw that isn't timed rules the climb out.
  claim @is_timed == old @is_timed
  claim if counts { @climb.is_timed() == (@is_timed and old @climb.is_timed()) }

  // Time moves only the flick, and only until the player lets go.
  claim @arc == old @arc
  claim @flick == old @flick or old @phase is :winding(_, _)

  // The film is of the player's own throw: their shelf, their water, their arc and their flick.
  // In practice as in a climb, it's cheered if, and only if, it lands on a higher shelf.
  claim if lets_go {
    @attempt is some(attempt)
      and attempt.from == old @climb.shelf
      and identical(
        attempt.film,
        toss.throw(old @climb.shelf, old @climb.sips, old @arc, old @flick),
      )
  }

  claim every shelf: Shelf {
    if lets_go {
      (@attempt?.outcome is some(:climbed(cheered, _)) and cheered == shelf)
        == (shelf.is_above(old @climb.shelf) and @has_filmed_landing(shelf))
    }
  }

  // A player whose arc was green is never told that it was off target.
  claim if lets_go and Forecast.of(old @climb.shelf, old @arc).color is :green(_) {
    @attempt is some(attempt) and attempt.outcome is not :off_target
  }

  // The climb moves if, and only if, that film ends in a landing on a higher shelf.
  claim @climb.shelf == old @climb.shelf or @has_filmed_landing(@climb.shelf)
  claim every shelf: Shelf {
    if counts and shelf.is_above(old @climb.shelf) and @has_filmed_landing(shelf) {
      @climb.shelf == shelf
    }
  }

  ticks = seconds * F64(ticks_per_second)
  @seconds_since_film += seconds
  @seconds_since_aim += seconds
  @move_hand(ticks)
  match @phase {
    :aiming | :paused(_) => {}
    :winding(done, grip) => {
      @flick = wound_flick(done + ticks)
      @phase = :winding(done + ticks, grip)
    }
    :swinging(done) if done < F64(backswing_ticks) => @phase = :swinging(done + ticks)
    :swinging(_) => @let_go()
    :flying(tick) => match @attempt?.film.play(tick, ticks) {
      some(next) => @phase = :flying(next)
      none => @finish_flight()
    }
    :replaying(tick) => match @attempt?.film.play(tick, ticks) {
      some(next) => @phase = :replaying(next)
      none => @leave_film()
    }
  }
}

spec fn Game.has_filmed_landing(self, shelf: Shelf) -> Bool {
  @attempt is some(attempt) and climb.is_landing(attempt.film.readings, shelf)
}

pub fn Game.is_practice(self) -> Bool { @mode is :practicing(_) }

// From a wind-up's start to the flight's end.
pub fn Game.is_throwing(self) -> Bool { @phase is :winding(_, _) | :swinging(_) | :flying(_) }

// The landing that the flight will end in, if there's going to be one.
pub fn Game.landing(self) -> Landing? {
  claim (result is not none) == (@phase is :flying(_) and @attempt?.outcome is some(:climbed(_, _)))
  claim if result is some(landing) {
    (landing.sips, landing.arc, landing.flick) == (@climb.sips, @arc, @flick)
      and @attempt is some(attempt)
      and landing.from == attempt.from
      and attempt.outcome is :climbed(to, _)
      and landing.to == to
  }

  attempt = try @attempt
  if @phase is not :flying(_) { return none }
  :climbed(to, _) = attempt.outcome else return none
  Landing { from: attempt.from, sips: @climb.sips, arc: @arc, flick: @flick, to }
}

pub fn Game.is_sipping(self) -> Bool { @hand.is_draining(@climb.sips) }

pub fn Game.shows_reach(self) -> Bool { @seconds_since_aim < reach_seconds or @is_sipping() }

pub fn Game.can_sip(self) -> Bool {
  // Between throws the player may drink, as long as there's water and the last sip has gone down.
  claim result
    == (@phase is :aiming
      and @climb.shelf != :fridge
      and @climb.sips > 0
      and @hand.bottle.drops.size == @climb.sips * drops_per_sip)

  @phase is :aiming and @climb.sips > 0 and not @is_sipping() and not @is_won()
}

// Whether the drop for this level can be used.
pub fn Game.can_choose(self, level: Sips) -> Bool {
  // A climb has no refills, so there a drop above the level is only for stopping the sips.
  claim result
    == (@phase is :aiming
      and @climb.shelf != :fridge
      and (level <= @climb.sips or @is_practice() or @goal is not none))

  has_a_use = level <= @climb.sips or @is_practice() or @goal is not none
  @phase is :aiming and not @is_won() and has_a_use
}

// Whether it's time for the next sip on the way to the goal.
pub fn Game.is_sip_due(self) -> Bool { @goal is not none and @can_sip() }

// The moment of the last throw that's on the screen, if one is.
pub fn Game.film_tick(self) -> F64? {
  match @phase {
    :flying(tick) | :replaying(tick) | :paused(tick) => tick
    :aiming | :winding(_, _) | :swinging(_) => none
  }
}

pub fn Game.can_replay(self) -> Bool {
  @attempt is not none and @phase is :aiming | :replaying(_) | :paused(_)
}

// The shelf that the player knows about, which doesn't give away how a flight will end.
pub fn Game.shelf(self) -> Shelf {
  claim if @phase is not :flying(_) { result == @climb.shelf }

  if @phase is :flying(_) and @attempt is some(attempt) { attempt.from } else { @climb.shelf }
}

// The climb is finished as soon as the last throw is let go, but isn't won until that flight ends.
pub fn Game.is_won(self) -> Bool {
  claim result == (@climb.shelf == :fridge and @phase is not :flying(_))

  @shelf() == :fridge
}

// A win shows its result, except during a replay.
pub fn Game.shows_result(self) -> Bool { @is_won() and @phase is :aiming }

pub fn Game.pose(self) -> Pose {
  // A flight or a replay shows the bottle as it was filmed, whatever has happened to it since.
  claim if @phase is :flying(tick) | :replaying(tick) | :paused(tick) {
    @attempt is some(attempt) and identical(result, attempt.film.pose_at(tick))
  }

  if @film_tick() is some(tick) and @attempt is some(attempt) { return attempt.film.pose_at(tick) }
  Pose { ..Pose.of(@hand.bottle), has_straw: @is_sipping() }
}

pub fn Game.arc_color(self) -> ArcColor { Forecast.of(@shelf(), @arc).color }

// The misses that tell the player something about the throw that they're lining up.
pub fn Game.similar_misses(self) -> List<Miss> { @misses.filter(miss => miss.arc == @arc) }

fn Game.aim(edit self, peak: Vector) {
  @arc = Arc.toward(peak, @climb.sips)
  @seconds_since_aim = 0.0
}

fn Game.head_for(edit self, level: Sips) {
  proved require @can_choose(level)

  @goal = if level < @climb.sips { level } else { none }
}

fn Game.sip(edit self) {
  proved require @can_sip()

  @climb.sip()
  if @goal == @climb.sips { @goal = none }
  @forget_throws()
  @put_down()
}

// The marks and the tally are of one shelf and one amount of water.
fn Game.forget_throws(edit self) {
  @misses.clear()
  if @is_practice() { @mode = :practicing(Tally {}) }
}

fn Game.put_down(edit self) {
  @phase = :aiming
  @hand.stand_at(@climb.shelf.start())
}

fn Game.swing_back(edit self, phase: Phase) {
  proved require not @climb.is_finished() and phase is :winding(_, _) | :swinging(_)

  @phase = phase
  @goal = none
  @was_hasty = false
  @is_timed = phase is :winding(_, _)
  @hand.move_to(toss.backswing(@climb.shelf.start()), backswing_ticks)
}

fn Game.release(edit self, wound_ticks: F64) {
  proved require @phase is :winding(_, _)

  if wound_ticks >= F64(backswing_ticks) {
    @phase = :swinging(wound_ticks)
  } else {
    @was_hasty = @seconds_since_film >= grace_seconds
    @put_down()
  }
}

fn Game.let_go(edit self) {
  proved require @phase is :swinging(_)

  from = @climb.shelf
  color = @arc_color()
  film = toss.throw(from, @climb.sips, @arc, @flick)
  if not @is_practice() { @climb.record_throw(film.readings, @is_timed) }
  @hand = Hand(film.last_bottle)
  outcome = Outcome.of(film, from, color)
  @attempt = Frozen.of(Attempt { from, color, film, outcome })
  @phase = :flying(0.0)
}

fn Game.finish_flight(edit self) {
  proved require @phase is :flying(_)

  Attempt { from, outcome, .. } = @attempt else never
  has_landed = outcome is :climbed(_, _)
  if edit @mode is :practicing(tally) { tally.count(has_landed) }

  // A miss leaves its mark, and the marks stay for as long as the player stays on that shelf.
  if not has_landed { @misses.push(Miss { arc: @arc, flick: @flick, outcome }) }
  if @climb.shelf != from { @misses.clear() }

  @leave_film()
  @put_down()
}

fn Game.show_film(edit self, phase: Phase) {
  proved require @can_replay() and phase is :replaying(_) | :paused(_)

  @phase = phase
  @goal = none
}

fn Game.leave_film(edit self) {
  @phase = :aiming
  @seconds_since_film = 0.0
}

fn Game.move_hand(edit self, ticks: F64) {
  claim @hand.bottle.drops.size <= old @hand.bottle.drops.size

  @spare_ticks += ticks
  while @spare_ticks >= 1.0 {
    @spare_ticks -= 1.0
    @hand.tick(@climb.sips)
  }
}
