// The kitchen is measured in centimeters, with x to the right and y up from the floor. Angles are
// in radians, and grow counterclockwise.
import vectors { Vec2 }

pub type Vector = Vec2<F64>

pub fn xy(x: F64, y: F64) -> Vector { Vec2 { x, y } }

// The vector of length 1 that makes this angle with the x axis.
pub fn direction(angle: F64) -> Vector { xy(angle.cos(), angle.sin()) }

pub fn mix(from: F64, to: F64, share: F64) -> F64 { from + (to - from) * share }

// Goes from 0 to 1 as `share` does, but starts and stops gently.
pub fn ease(share: F64) -> F64 {
  within = share.clamp(0.0, 1.0)
  within * within * (3.0 - 2.0 * within)
}

pub data Block { left: F64, right: F64, bottom: F64, top: F64 }

pub fn Block.has(self, point: Vector, margin: F64 = 0.0) -> Bool {
  @left - margin <= point.x <= @right + margin and @bottom - margin <= point.y <= @top + margin
}

// The outward normal of the side that a point is furthest beyond, and how far beyond it is. For a
// point inside the block, that's the nearest side, and the distance is negative.
pub fn Block.side_facing(self, point: Vector) -> (Vector, F64) {
  across = max(@left - point.x, point.x - @right)
  upward = max(@bottom - point.y, point.y - @top)
  if upward >= across {
    (xy(0.0, if 2.0 * point.y < @bottom + @top { -1.0 } else { 1.0 }), upward)
  } else {
    (xy(if 2.0 * point.x < @left + @right { -1.0 } else { 1.0 }, 0.0), across)
  }
}
