// What the player aims with: the dotted arc, its handle, and the limit of their reach.
import browser
import math { pi }
import ../arc { Arc, reach }
import ../climb { Climb }
import ../forecast { ArcColor, Forecast }
import ../geometry { Vector, direction, xy }
import ../toss { release_point }
import ./pen { Pen, amber, box, cream, disc, ink, leaf, line, placed, polygon, stroke }

table paint(color: ArcColor) -> Str {
  :green(_)    => leaf
  :amber(_, _) => amber
  :plain       => ink
}

pub fn draw(pen: Pen, climb: Climb, arc: Arc, shows_reach: Bool) {
  origin = release_point(climb.shelf)
  if shows_reach { reach_limit(pen, origin, reach(climb.sips)) }

  Forecast { path, color } = Forecast.of(climb.shelf, arc)
  for i in 10..path.size by 5 { disc(pen, paint(color), path[i].x, path[i].y, 0.75) }

  end = path[path.size - 1]
  match color {
    :green(shelf) => box(pen, leaf, end.x - 6.0, shelf.top, 12.0, 1.8, round: 0.9)
    :amber(shelf, _) => warning(pen, xy(end.x, shelf.top))
    :plain => cross(pen, end)
  }

  handle(pen, paint(color), origin + arc.peak())
}

// The peaks of the hardest throws lie on an ellipse that's twice as wide as it's high.
fn reach_limit(pen: Pen, origin: Vector, height: F64) {
  placed(pen, origin, 0.0, () => {
    pen.begin_path()
    pen.ellipse(0, height / 2.0, height, height / 2.0, 0, -0.3 * pi, pi / 2.0)
    pen.set_line_dash([2.0, 2.5])
    stroke(pen, "rgb(39 54 63 / 0.4)", 0.4)
  })
}

fn cross(pen: Pen, center: Vector) {
  for arm in [xy(2.2, 2.2), xy(2.2, -2.2)] { line(pen, ink, 1.1, [center - arm, center + arm]) }
}

// A triangle with an exclamation mark, which stands on `base`.
fn warning(pen: Pen, base: Vector) {
  placed(pen, base, 0.0, () => {
    polygon(pen, amber, [xy(-5.0, 0.0), xy(5.0, 0.0), xy(0.0, 8.5)])
    line(pen, ink, 1.0, [xy(0.0, 5.4), xy(0.0, 3.2)])
    disc(pen, ink, 0.0, 1.5, 0.6)
  })
}

fn handle(pen: Pen, color: Str, center: Vector) {
  disc(pen, cream, center.x, center.y, 5.4)
  disc(pen, color, center.x, center.y, 4.7)
  for quarter in 0..4 {
    out = direction(F64(quarter) * pi / 2.0)
    arrow = [xy(3.6, 0.0), xy(1.9, 1.3), xy(1.9, -1.3)]
    polygon(pen, cream, arrow.map(corner => center + corner.rotate(out)))
  }
}
