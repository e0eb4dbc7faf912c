// Where an arc comes down. This says nothing of the flick, which the player has to judge.
import ./arc { Arc, lowest_rise, reach, widest }
import ./climb { Sips }
import ./course { Shelf, Solid }
import ./geometry { Vector, xy }
import ./referee { ticks_per_second }
import ./toss { release_point }

// Roughly how far the bottle's base and its cap are from its center of mass in flight.
const base_distance = 7.0
const cap_distance = 15.0

// A landing needs room: this far to fall from the peak, and this far in from the near edge. A
// longer arc slides further, so the room before the far edge is a share of how far across it peaks.
const least_fall = 22.0
const near_margin = 2.0
const far_margin_share = 0.2

// Why an arc that comes down on a higher shelf is unlikely to land there.
pub table Flaw | advice: Str {
  too_flat     | "The arc is too flat. Move it higher."
  too_long     | "The arc ends too near the far edge. Move it left."
  too_short    | "The arc barely reaches the shelf. Move it right."
}

// An arc is green if it comes down on a higher shelf with room to land, amber if it comes down on
// one without that room, and otherwise plain.
pub type ArcColor = green(target: Shelf) | amber(target: Shelf, flaw: Flaw) | plain

pub fn ArcColor.target(self) -> Shelf? {
  match self {
    :green(shelf) | :amber(shelf, _) => shelf
    :plain => none
  }
}

pub data Forecast { path: List<Vector>, color: ArcColor }

pub fn Forecast.of(from: Shelf, arc: Arc) -> Forecast {
  var path = List<Vector>()
  loop {
    point = release_point(from) + arc.offset_after(F64(path.size) / F64(ticks_per_second))
    path.push(point)
    solid = course.solids.first_where(solid => is_in_the_way(solid, point)) else continue
    shelf = target(solid, point, from) else return Forecast { path, color: :plain }
    return Forecast { path, color: green_or_amber(from, arc, shelf, point) }
  }
}

fn is_in_the_way(solid: Solid, point: Vector) -> Bool {
  solid.block.has(point, margin: if solid.shelf is none { cap_distance } else { base_distance })
}

fn target(solid: Solid, point: Vector, from: Shelf) -> Shelf? {
  shelf = try solid.shelf
  is_on_top = point.y > shelf.top and shelf.left < point.x < shelf.right
  if is_on_top and shelf.is_above(from) { shelf } else { none }
}

fn green_or_amber(from: Shelf, arc: Arc, to: Shelf, end: Vector) -> ArcColor {
  peak = release_point(from) + arc.peak()
  if peak.y - to.top < least_fall { return :amber(to, :too_flat) }
  if to.right - end.x < far_margin_share * F64(arc.across) { return :amber(to, :too_long) }
  if end.x - to.left < near_margin { :amber(to, :too_short) } else { :green(to) }
}

// The furthest end and the highest peak of any green or amber arc, from where the bottle stands.
// This tries too many arcs to be called for every frame.
pub fn furthest(from: Shelf, sips: Sips) -> Vector {
  var found = from.start()
  for rise in lowest_rise..=reach(sips).to_int_clamped() {
    // Of the arcs of one height, the widest goes furthest.
    for across in reverse 0..=widest(F64(rise), sips).floor().to_int_clamped() {
      peak = xy(F64(across), F64(rise))
      Forecast { path, color } = Forecast.of(from, Arc.toward(peak, sips))
      if color is :plain { continue }
      found = found.max(xy(path[path.size - 1].x, release_point(from).y + peak.y))
      break
    }
  }

  found - from.start()
}
