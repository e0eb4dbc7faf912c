// A whole throw is worked out when the bottle is let go, and the page then plays it like a film. So
// the result can't depend on the frame rate or on the slow motion.
import ./arc { Arc }
import ./bottle { Bottle }
import ./climb { Sips }
import ./course { Shelf }
import ./geometry { Vector, ease, xy }
import ./pose { Pose }
import ./referee { Reading, steady_ticks, ticks_per_second }
import ./water { drops_per_sip }
import ./shell { Shell }

pub type Flick = Int where 0 <= it <= 100

// The spin of the gentlest flick and of the hardest, in radians a second.
const gentlest_spin = 8.0
const hardest_spin = 58.0

// Before a throw, the bottle is lifted and its base is swung back. So one that touches down a
// little short of upright has still made its full turn in the air.
pub const backswing_ticks = 70
const backswing_lift = 9.0
const backswing_angle = -0.75

// A bottle that's still moving after this long has missed.
const longest_film = 4 * ticks_per_second

// The film plays slowest at first, while the water climbs the walls. The rest of the flight and the
// impact are in slow motion, and what follows speeds up to real time.
const slowest_motion = 0.05
const climbing_ticks = 45.0
const slow_motion = 0.25
const impact_ticks = 30.0
const speed_up_ticks = 60.0

// Where the shell is held at the end of the backswing.
pub fn backswing(base: Vector) -> Shell {
  Shell(Shell.standing_at(base).center + xy(0.0, backswing_lift), backswing_angle)
}

// Where the center of mass is as the bottle leaves the hand. It's the same for any amount of water,
// so that a sip doesn't move the arc.
pub fn release_point(from: Shelf) -> Vector { from.start() + xy(-2.0, 16.0) }

// Every throw starts with calm water, so that the same arc and flick always do the same thing.
fn ready_bottle(base: Vector, sips: Sips) -> Bottle {
  claim result.drops.size == sips * drops_per_sip

  var bottle = Bottle(base, sips)
  (from, to) = (Shell.standing_at(base), backswing(base))
  for tick in 0..2 * backswing_ticks {
    share = ease(F64(tick) / F64(backswing_ticks))
    bottle.carry(from.center.mix(to.center, share), to.angle * share)
  }

  bottle
}

// There's a pose and a reading for each tick, from the release until the bottle is at rest.
pub type Film {
  pub readonly poses: List<Pose>,
  pub readonly readings: List<Reading>,
  pub readonly last_bottle: Bottle,
}
  claim @poses.size == @readings.size and @poses.size > 0
  // The turn that the referee is told about is the one that the player sees.
  claim every tick in 0..@poses.size { identical(@readings[tick].angle, @poses[tick].angle) }

pub fn throw(from: Shelf, sips: Sips, arc: Arc, flick: Flick) -> Film {
  // Not a drop is lost, at any moment of any throw.
  claim every pose in result.poses { pose.water.size == sips * drops_per_sip }
  claim result.last_bottle.drops.size == sips * drops_per_sip

  // A throw gets four seconds to settle, and is judged sooner only if it has been still for long
  // enough.
  spec ticks = result.readings.size
  claim steady_ticks <= ticks <= 4 * ticks_per_second
  claim if ticks < 4 * ticks_per_second {
    every tick in ticks - steady_ticks..ticks { result.readings[tick].is_still }
  }

  var bottle = ready_bottle(from.start(), sips)
  spin = geometry.mix(gentlest_spin, hardest_spin, F64(flick) / 100.0)
  bottle.launch(release_point(from), arc.velocity(), spin)

  var poses: List<Pose> = [Pose.of(bottle)]
  var readings: List<Reading> = [Reading { angle: bottle.shell.angle }]
  var still_ticks = 0
  while still_ticks < steady_ticks and readings.size < longest_film {
    invariant every tick in readings.size - still_ticks..readings.size { readings[tick].is_still }

    reading = bottle.tick()
    still_ticks = if reading.is_still { still_ticks + 1 } else { 0 }
    readings.push(reading)
    poses.push(Pose.of(bottle))
  }

  Film { poses, readings, last_bottle: bottle }
}

pub fn Film.last_tick(self) -> Int { @poses.size - 1 }

// The tick at which the bottle first touched anything.
pub fn Film.touchdown(self) -> Int {
  @readings.find_where(reading => reading.is_touching) else @last_tick()
}

// The last tick in the air, or `tick` itself if that's earlier.
pub fn Film.airborne_until(self, tick: F64) -> Int {
  tick.floor().to_int_clamped(0, max(@touchdown() - 1, 0))
}

// How far the bottle has turned in the air by this tick.
pub fn Film.turned_by(self, tick: F64) -> F64 {
  (@readings[@airborne_until(tick)].angle - @readings[0].angle).abs()
}

// Where the film gets to from `tick`, in `real_ticks` of the player's time. It's none at the end.
pub fn Film.play(self, tick: F64, real_ticks: F64) -> F64? {
  since_impact = tick - F64(@touchdown()) - impact_ticks
  in_flight = geometry.mix(slowest_motion, slow_motion, ease(tick / climbing_ticks))
  next = tick + real_ticks * geometry.mix(in_flight, 1.0, ease(since_impact / speed_up_ticks))
  if next < F64(@last_tick()) { next } else { none }
}

// Slow motion needs the poses between ticks too.
pub fn Film.pose_at(self, tick: F64) -> Pose {
  before = tick.floor().to_int_clamped(0, @last_tick())
  @poses[before].mix(@poses[min(before + 1, @last_tick())], tick - F64(before))
}
