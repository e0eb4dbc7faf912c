// The cat on top of the refrigerator, who keeps an eye on the bottle.
import browser
import math { pi }
import ../course { Shelf }
import ../geometry { Vector, xy }
import ./pen { Pen, box, cream, disc, ink, line, oval, placed, polygon, stroke }

const ginger = "#eda55a"
const stripe = "#d9853b"
const pink = "#f0a49c"

const seat = xy(Shelf.fridge.right - 17.0, Shelf.fridge.top)

pub fn draw(pen: Pen, bottle: Vector, seconds: F64, is_pleased: Bool) {
  placed(pen, seat, 0.0, () => {
    body(pen, (seconds * 1.8).sin() * 3.0)
    pen.translate(-2.0, 25.0)
    head(pen)
    for x in [-3.8, 3.8] {
      if is_pleased { closed_eye(pen, x) } else { eye(pen, x, (bottle - seat).normalize_or_zero()) }
    }
  })
}

fn body(pen: Pen, swish: F64) {
  pen.begin_path()
  pen.move_to(8, 2)
  pen.bezier_curve_to(28, 5, 17, -14, 25.0 + swish, -22)
  stroke(pen, stripe, 3.4)
  box(pen, ginger, -10.0, 0.0, 22.0, 14.0, round: 6.0)
  oval(pen, ginger, -0.5, 13.0, 9.5, 11.0)
  oval(pen, cream, -2.5, 11.0, 4.5, 7.0)
  for x in [-5.5, 0.5] { oval(pen, cream, x, 1.6, 2.7, 1.6) }
  for y in [6.0, 10.0, 14.0] { line(pen, stripe, 1.1, [xy(5.5, y - 1.0), xy(8.5, y)]) }
}

fn head(pen: Pen) {
  oval(pen, ginger, 0.0, 0.0, 9.5, 7.8)
  for side in [-1.0, 1.0] {
    polygon(pen, ginger, [xy(side * 9.0, 2.0), xy(side * 8.5, 12.0), xy(side * 2.0, 7.0)])
    polygon(pen, pink, [xy(side * 7.6, 5.0), xy(side * 7.5, 9.6), xy(side * 4.3, 7.0)])
    for y in [-1.5, -4.0] {
      line(pen, ink, 0.15, [xy(side * 6.0, -2.5), xy(side * 13.0, y)])
    }

    oval(pen, cream, side * 1.5, -3.3, 2.1, 1.6)
  }

  for x in [-1.8, 0.0, 1.8] { line(pen, stripe, 0.8, [xy(x, 7.0), xy(x * 0.8, 4.6)]) }
  polygon(pen, pink, [xy(-1.2, -1.4), xy(1.2, -1.4), xy(0.0, -2.9)])
}

fn eye(pen: Pen, x: F64, gaze: Vector) {
  disc(pen, cream, x, 1.0, 2.1)
  oval(pen, ink, x + gaze.x * 0.9, 1.0 + gaze.y * 0.6, 0.9, 1.5)
}

fn closed_eye(pen: Pen, x: F64) {
  pen.begin_path()
  pen.arc(x, 0.4, 1.6, 0, pi)
  stroke(pen, ink, 0.55)
}
