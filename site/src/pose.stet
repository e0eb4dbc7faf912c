// A still picture of the bottle.
import ./bottle { Bottle }
import ./geometry { Vector }

// The drops of `water` are in the shell's own coordinates.
pub data Pose { center: Vector, angle: F64, spin: F64, water: List<Vector> }

pub fn Pose.of(bottle: Bottle) -> Pose {
  claim result.water.size == bottle.drops.size

  body = bottle.shell
  water = bottle.drops.map(drop => body.to_local(drop.position))
  Pose { center: body.center, angle: body.angle, spin: body.spin, water }
}

// The pose that's `share` of the way to a later one of the same bottle.
pub fn Pose.mix(self, later: Pose, share: F64) -> Pose {
  Pose {
    center: @center.mix(later.center, share),
    angle: geometry.mix(@angle, later.angle, share),
    spin: geometry.mix(@spin, later.spin, share),
    water: List.filled_by(@water.size, i => @water[i].mix(later.water[i], share)),
  }
}
