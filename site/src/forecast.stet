// Where an arc comes down. This says nothing of the flick, which the player has to judge.
import ./arc { Arc }
import ./course { Shelf, Solid }
import ./geometry { Vector }
import ./referee { ticks_per_second }
import ./toss { release_point }

// Roughly how far the bottle's base and its cap are from its center of mass in flight.
const base_distance = 7.0
const cap_distance = 15.0

// `target` is the higher shelf that the path comes down on, if there is one.
pub data Forecast { path: List<Vector>, target: Shelf? }

pub fn Forecast.of(from: Shelf, arc: Arc) -> Forecast {
  var path = List<Vector>()
  loop {
    point = release_point(from) + arc.offset_after(F64(path.size) / F64(ticks_per_second))
    path.push(point)
    solid = course.solids.first_where(solid => is_in_the_way(solid, point)) else continue
    return Forecast { path, target: target(solid, point, from) }
  }
}

fn is_in_the_way(solid: Solid, point: Vector) -> Bool {
  solid.block.has(point, margin: if solid.shelf is none { cap_distance } else { base_distance })
}

fn target(solid: Solid, point: Vector, from: Shelf) -> Shelf? {
  shelf = try solid.shelf
  is_on_top = point.y > shelf.top and shelf.left < point.x < shelf.right
  if is_on_top and shelf.is_above(from) { shelf } else { none }
}
