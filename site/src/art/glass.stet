// The see-through bottle, and the water in it.
import browser
import ../geometry { Vector, xy }
import ../pose { Pose }
import ../shell { base_y, cap_y, half_width, neck_half_width, neck_y, shoulder_y }
import ../waterline
import ./pen { Pen, box, cream, line, placed, stroke, tomato }

const water_blue = "#2ba5e8"
const plastic_edge = "#3f7490"

pub fn draw(pen: Pen, pose: Pose, opacity: F64 = 1.0) {
  placed(pen, pose.center, pose.angle, () => {
    pen.global_alpha = opacity
    trace_shell(pen)
    pen.fill_style = "rgb(240 251 255 / 0.62)"
    pen.fill()

    pen.save()
    pen.clip()
    water(pen, pose.water)
    pen.restore()

    plastic(pen)
    if pose.has_straw { straw(pen) } else { cap(pen) }
  })
}

fn trace_shell(pen: Pen) {
  pen.begin_path()
  pen.move_to(neck_half_width, neck_y + 0.3)
  pen.quadratic_curve_to(half_width, shoulder_y + 2.5, half_width, shoulder_y - 1.0)
  pen.arc_to(half_width, base_y, 0, base_y, 1.1)
  pen.arc_to(-half_width, base_y, -half_width, 0, 1.1)
  pen.line_to(-half_width, shoulder_y - 1.0)
  pen.quadratic_curve_to(-half_width, shoulder_y + 2.5, -neck_half_width, neck_y + 0.3)
  pen.close_path()
}

fn water(pen: Pen, drops: [Vector]) {
  pen.begin_path()
  for points in waterline.outlines(drops) { trace_smoothly(pen, points) }
  pen.fill_style = water_blue
  pen.fill()
  stroke(pen, "#9be0fb", 0.4)

  // A few drops are marked with bubbles, which show how the water flows.
  for i in 0..drops.size by 6 {
    line(pen, "rgb(255 255 255 / 0.5)", 0.3 + F64(i % 5) * 0.08, [drops[i], drops[i] + 0.01])
  }
}

// Curves through the middle of each side of a loop.
fn trace_smoothly(pen: Pen, points: [Vector]) {
  last = points.last() else return
  start = last.mix(points[0], 0.5)
  pen.move_to(start.x, start.y)
  for i, point in points {
    middle = point.mix(points[(i + 1) % points.size], 0.5)
    pen.quadratic_curve_to(point.x, point.y, middle.x, middle.y)
  }
}

fn plastic(pen: Pen) {
  for y in [-7.0, -4.5, 2.0, 4.5] {
    line(pen, "rgb(63 116 144 / 0.22)", 0.25, [xy(-half_width, y), xy(half_width, y)])
  }

  line(pen, "rgb(255 255 255 / 0.6)", 0.8, [xy(-3.2, -7.8), xy(-3.2, 6.5), xy(-2.5, 9.0)])
  trace_shell(pen)
  stroke(pen, plastic_edge, 0.42)
}

fn cap(pen: Pen) {
  half = neck_half_width + 0.35
  box(pen, tomato, -half, neck_y, 2.0 * half, cap_y - neck_y, round: 0.6)
  for x in [-1.1, 0.0, 1.1] {
    line(pen, "#b93c27", 0.22, [xy(x, neck_y + 0.7), xy(x, cap_y - 0.7)])
  }
}

fn straw(pen: Pen) {
  line(pen, tomato, 1.1, [xy(1.5, base_y + 1.0), xy(-0.6, cap_y + 3.0), xy(-7.0, cap_y + 7.0)])
  pen.set_line_dash([0.6, 2.2])
  stroke(pen, cream, 0.8)
}
