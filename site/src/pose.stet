// A still picture of the bottle.
import math { tau }
import ./bottle { Bottle }
import ./geometry { Vector, xy }

// The drops of `water` are in the shell's own coordinates.
pub data Pose {
  center: Vector,
  angle: F64,
  spin: F64,
  water: List<Vector>,
  has_straw: Bool = false,
}

pub fn Pose.of(bottle: Bottle) -> Pose {
  claim result.water.size == bottle.drops.size

  body = bottle.shell
  water = bottle.drops.map(drop => body.to_local(drop.position))
  Pose { center: body.center, angle: body.angle, spin: body.spin, water }
}

// The pose that's `share` of the way to a later one of the same bottle.
pub fn Pose.mix(self, later: Pose, share: F64) -> Pose {
  Pose {
    center: @center.mix(later.center, share),
    angle: geometry.mix(@angle, later.angle, share),
    spin: geometry.mix(@spin, later.spin, share),
    water: List.filled_by(@water.size, i => @water[i].mix(later.water[i], share)),
  }
}

pub fn Pose.turns_per_second(self) -> F64 { @spin.abs() / tau }

// How spread out the water is along the bottle, as the standard deviation of its drops.
pub fn Pose.spread(self) -> F64 {
  if @water.is_empty() { return 0.0 }
  count = F64(@water.size)
  middle = math.sum_of(@water, drop => drop.y) / count
  (math.sum_of(@water, drop => (drop.y - middle).powi(2)) / count).sqrt()
}

test "spread is measured along the bottle, and not across it" {
  pose = Pose { center: xy(0.0, 0.0), angle: 1.0, spin: 0.0, water: [xy(-4.0, -8.0), xy(4.0, 2.0)] }
  expect pose.spread() == 5.0
  expect Pose { ..pose, water: [] }.spread() == 0.0
}
