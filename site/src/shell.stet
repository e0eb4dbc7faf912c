// The plastic of the bottle, which moves as a rigid body. In its own coordinates, its center of
// mass is at the origin and its cap points along y.
import ./geometry { Vector, direction, xy }

pub const half_width = 4.75
pub const base_y = -10.0
pub const shoulder_y = 7.5
pub const neck_y = 13.5
pub const neck_half_width = 1.75
pub const cap_y = 16.5

// The unit of mass is one drop of water.
pub const mass = 5.0
pub const inertia = mass * 62.0

pub type Shell {
  pub readonly center: Vector,
  pub readonly angle: F64,
  pub velocity: Vector = xy(0.0, 0.0),
  pub spin: F64 = 0.0,
  // The angle's cosine and sine are kept, since every drop needs them at every step.
  heading: Vector,
}

pub fn Shell.new(center: Vector, angle: F64) -> Shell {
  Shell { center, angle, heading: direction(angle) }
}

pub fn Shell.standing_at(base: Vector) -> Shell { Shell(base - xy(0.0, base_y), 0.0) }

pub fn Shell.move(edit self, seconds: F64) {
  @center += @velocity * seconds
  @angle += @spin * seconds
  @heading = direction(@angle)
}

pub fn Shell.turned(self, local: Vector) -> Vector { local.rotate(@heading) }

pub fn Shell.to_world(self, local: Vector) -> Vector { @center + @turned(local) }

pub fn Shell.to_local(self, point: Vector) -> Vector {
  (point - @center).rotate(xy(@heading.x, -@heading.y))
}

// An arm runs from the center to a point on the shell.
pub fn Shell.velocity_at(self, arm: Vector) -> Vector { @velocity + arm.perpendicular() * @spin }

// How much the point's speed along `normal` changes for each unit of impulse in that direction.
pub fn Shell.give_at(arm: Vector, normal: Vector) -> F64 {
  leverage = arm.cross(normal)
  1.0 / mass + leverage * leverage / inertia
}

pub fn Shell.push(edit self, arm: Vector, impulse: Vector) {
  @velocity += impulse / mass
  @spin += arm.cross(impulse) / inertia
}

// A flat part of the inside. Its normal points inward, and it's `distance` from the center.
pub data Wall { normal: Vector, distance: F64 }

// How far inside this wall a point is. It's negative for one that's outside.
pub fn Wall.clearance(self, local: Vector) -> F64 { local.dot(@normal) + @distance }

fn wall(from: Vector, to: Vector) -> Wall {
  normal = (to - from).perpendicular().normalize_or_zero()
  Wall { normal, distance: -from.dot(normal) }
}

// The corners of the space that holds the water, counterclockwise.
const corners = [
  xy(-half_width, base_y),
  xy(half_width, base_y),
  xy(half_width, shoulder_y),
  xy(neck_half_width, neck_y),
  xy(-neck_half_width, neck_y),
  xy(-half_width, shoulder_y),
]

pub const walls: List<Wall> =
  List.filled_by(corners.size, i => wall(corners[i], corners[(i + 1) % corners.size]))

const right_side = [
  xy(half_width / 3.0, base_y),
  xy(half_width, base_y),
  xy(half_width, -6.5),
  xy(half_width, -3.0),
  xy(half_width, 0.5),
  xy(half_width, 4.0),
  xy(half_width, shoulder_y),
  xy(3.25, 10.5),
  xy(neck_half_width, neck_y),
  xy(neck_half_width, cap_y),
]

// The points at which the shell can touch furniture. No shelf is thin enough to pass between two.
pub const outline: List<Vector> = right_side.flat_map(point => [point, xy(-point.x, point.y)])

// No part of the shell is further than this from its center.
pub const radius = cap_y.hypot(neck_half_width)
