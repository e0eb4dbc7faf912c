// Water as a crowd of drops, which push apart when they're squeezed and drag on their neighbors.
// Every force is equal and opposite, along the line between two drops. So the water by itself can't
// change the bottle's angular momentum, and the spin slows only because the water spreads out.
import ./geometry { Vector, xy }

pub const drops_per_sip = 10

// About how far apart drops are at rest, and how far one feels another.
pub const spacing = 1.2
const reach = 2.6

// These were tuned by eye, to look like water and to calm down quickly.
const rest_density = 1.5
const stiffness = 14_000.0
const near_stiffness = 9_000.0
const strongest_cling = 0.12
const viscosity = 90.0

pub data Drop { position: Vector, velocity: Vector = xy(0.0, 0.0) }

// `closeness` runs from 0 at the limit of a drop's reach to 1 for drops in the same place.
data Pair { first: Int, second: Int, direction: Vector, closeness: F64 }

// The near density counts mostly the closest neighbors, and keeps drops from clumping.
data Crowding { density: F64 = 0.0, near_density: F64 = 0.0 }

fn Crowding.add(edit self, closeness: F64) {
  @density += closeness * closeness
  @near_density += closeness * closeness * closeness
}

fn Crowding.pressure(self, closeness: F64) -> F64 {
  squeeze = max(@density - rest_density, -strongest_cling)
  stiffness * squeeze + near_stiffness * @near_density * closeness
}

// Changes the drops' velocities by what they do to each other in this much time.
pub fn jostle(edit drops: [Drop], seconds: F64) {
  pairs = neighbors(drops)
  var crowding = List.filled(drops.size, Crowding {})
  for pair in pairs {
    crowding[pair.first].add(pair.closeness)
    crowding[pair.second].add(pair.closeness)
  }

  for Pair { first, second, direction, closeness } in pairs {
    pressure = crowding[first].pressure(closeness) + crowding[second].pressure(closeness)
    approach = (drops[first].velocity - drops[second].velocity).dot(direction)
    impulse = direction * ((pressure + viscosity * approach) * closeness * seconds)
    drops[first].velocity -= impulse
    drops[second].velocity += impulse
  }
}

fn neighbors(drops: [Drop]) -> List<Pair> {
  var pairs = List<Pair>()
  for second, drop in drops {
    for first in 0..second {
      offset = drop.position - drops[first].position
      squared = offset.length_squared()
      if squared >= reach * reach or squared == 0.0 { continue }

      distance = squared.sqrt()
      closeness = 1.0 - distance / reach
      pairs.push(Pair { first, second, direction: offset / distance, closeness })
    }
  }

  pairs
}
