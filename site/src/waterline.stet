// Finds the outline of a crowd of drops, so that they can be drawn as one body of water. Each drop
// wets the points of a grid around it, and marching squares traces where the wetness runs out.
import ./geometry { Vector, xy }

const drop_reach = 1.9
const wet_enough = 0.55

// The grid's points are a centimeter apart. It's in the shell's coordinates, and is wide enough
// that its border stays dry, so every outline closes.
const columns = 17
const rows = 31
const corner = xy(-8.0, -13.0)

// Two neighboring points of the grid, by their indexes, which the outline passes between.
data Crossing { wet: Int, dry: Int }

fn point_at(index: Int) -> Vector { corner + xy(F64(index % columns), F64(index / columns)) }

// Returns a counterclockwise loop around each body of water, and a clockwise one around each
// bubble.
pub fn outlines(drops: [Vector]) -> List<List<Vector>> {
  wetness = wet_grid(drops)
  var links = link_crossings(wetness)
  var loops = List<List<Vector>>()
  for start in links.keys() {
    var points = List<Vector>(), crossing = start
    while links.swap_remove(crossing) is some(next) {
      (wet, dry) = (wetness[crossing.wet], wetness[crossing.dry])
      points.push(
        point_at(crossing.wet).mix(point_at(crossing.dry), (wet - wet_enough) / (wet - dry))
      )
      crossing = next
    }

    if not points.is_empty() { loops.push(points) }
  }

  loops
}

fn wet_grid(drops: [Vector]) -> List<F64> {
  var wetness = List.filled(columns * rows, 0.0)
  for drop in drops {
    column = (drop.x - corner.x).floor().to_int_clamped(2, columns - 4)
    row = (drop.y - corner.y).floor().to_int_clamped(2, rows - 4)
    for y in row - 1..=row + 2 {
      for x in column - 1..=column + 2 {
        index = y * columns + x
        nearness = 1.0 - (point_at(index) - drop).length_squared() / (drop_reach * drop_reach)
        if nearness > 0.0 { wetness[index] += nearness * nearness }
      }
    }
  }

  wetness
}

// Maps each crossing by which an outline enters a square of the grid to the one by which it leaves.
fn link_crossings(wetness: [F64]) -> Map<Crossing, Crossing> {
  is_wet = wetness.map(amount => amount > wet_enough)
  var links = Map<Crossing, Crossing>()
  for index in 0..wetness.size - columns - 1 {
    square = [index, index + 1, index + columns + 1, index + columns]
    for side in 0..4 {
      entry = Crossing { wet: square[side], dry: square[(side + 1) % 4] }
      if not is_wet[entry.wet] or is_wet[entry.dry] { continue }

      var last_dry = side + 1
      while not is_wet[square[(last_dry + 1) % 4]] { last_dry += 1 }
      links[entry] = Crossing { wet: square[(last_dry + 1) % 4], dry: square[last_dry % 4] }
    }
  }

  links
}
