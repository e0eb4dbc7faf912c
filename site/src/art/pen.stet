// Simple shapes, in the kitchen's coordinates, where y points up.
import browser
import math { tau }
import ../geometry { Block, Vector }

pub type Pen = CanvasRenderingContext2D

pub const ink = "#27363f"
pub const cream = "#fffaf0"
pub const tomato = "#e2543b"
pub const mustard = "#f0b43c"
pub const amber = "#d97f00"
pub const leaf = "#3f9468"
pub const teal = "#2f7f86"
pub const oak = "#d39a5c"
pub const walnut = "#a96f40"
pub const steel = "#c5ced1"
pub const shade = "rgb(70 40 20 / 0.1)"

pub fn box(
  pen: Pen,
  color: Str,
  left: F64,
  bottom: F64,
  width: F64,
  height: F64,
  round: F64 = 0.0,
) {
  pen.fill_style = color
  pen.begin_path()
  pen.round_rect(left, bottom, width, height, round)
  pen.fill()
}

pub fn slab(pen: Pen, color: Str, block: Block, round: F64 = 1.0) {
  (width, height) = (block.right - block.left, block.top - block.bottom)
  box(pen, color, block.left, block.bottom, width, height, round: round)
}

pub fn oval(
  pen: Pen,
  color: Str,
  x: F64,
  y: F64,
  half_width: F64,
  half_height: F64,
  tilt: F64 = 0.0,
) {
  pen.fill_style = color
  pen.begin_path()
  pen.ellipse(x, y, half_width, half_height, tilt, 0, tau)
  pen.fill()
}

pub fn disc(pen: Pen, color: Str, x: F64, y: F64, radius: F64) {
  oval(pen, color, x, y, radius, radius)
}

pub fn polygon(pen: Pen, color: Str, corners: [Vector]) {
  pen.fill_style = color
  pen.begin_path()
  for corner in corners { pen.line_to(corner.x, corner.y) }
  pen.fill()
}

pub fn line(pen: Pen, color: Str, width: F64, points: [Vector]) {
  pen.begin_path()
  for point in points { pen.line_to(point.x, point.y) }
  stroke(pen, color, width)
}

// Draws along the pen's current path.
pub fn stroke(pen: Pen, color: Str, width: F64) {
  pen.stroke_style = color
  pen.line_width = width
  pen.line_cap = :round
  pen.line_join = :round
  pen.stroke()
}

// Runs `draw` with the origin moved to `origin`, and then puts the pen back as it was.
pub fn placed(pen: Pen, origin: Vector, angle: F64, draw: fn()) {
  pen.save()
  pen.translate(origin.x, origin.y)
  pen.rotate(angle)
  draw()
  pen.restore()
}

pub fn label(pen: Pen, color: Str, text: Str, center: Vector, height: F64) {
  placed(pen, center, 0.0, () => {
    // Browsers space tiny fonts badly, so this shrinks a large one.
    pen.scale(height / 40.0, -height / 40.0)
    pen.font = "700 40px ui-rounded, system-ui, sans-serif"
    pen.text_align = :center
    pen.text_baseline = :middle
    pen.fill_style = color
    pen.fill_text(text, 0, 0)
  })
}
