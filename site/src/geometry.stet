// The kitchen is measured in centimeters, with x to the right and y up from the floor. Angles are
// in radians, and grow counterclockwise.
import vectors { Vec2 }

pub type Vector = Vec2<F64>

pub fn xy(x: F64, y: F64) -> Vector { Vec2 { x, y } }

// The vector of length 1 that makes this angle with the x axis.
pub fn direction(angle: F64) -> Vector { xy(angle.cos(), angle.sin()) }

pub data Block { left: F64, right: F64, bottom: F64, top: F64 }

pub fn Block.has(self, point: Vector, margin: F64 = 0.0) -> Bool {
  @left - margin <= point.x <= @right + margin and @bottom - margin <= point.y <= @top + margin
}
