// The landings that the browser remembers, one for each shelf and amount of water.
import json { Json }
import ./arc { Arc }
import ./climb { Sips }
import ./course { Shelf }
import ./toss { Flick }

// The arc is within that bottle's reach, so aiming at its peak sets it exactly.
pub data Landing { from: Shelf, sips: Sips, arc: Arc, flick: Flick, to: Shelf }
  where to.is_above(from) and Arc.toward(arc.peak(), sips) == arc

pub Landing is Json

pub type Landings { landings: List<Landing> = [] }

pub Landings is Json

pub fn Landings.new() -> Landings { Landings {} }

data Unchecked { landings: List<json.RawJson> = [] }

Unchecked is Json

// Each landing is read by itself, so that one that's spoiled costs no other.
pub fn Landings.read(text: Str) -> Landings? {
  unchecked = try json.try_decode<Unchecked>(text)
  var readable = Landings()
  for raw in unchecked.landings {
    if json.try_decode<Landing>(raw.text()) is some(landing) { readable.remember(landing) }
  }

  readable
}

pub fn Landings.find(self, from: Shelf, sips: Sips) -> Landing? {
  claim if result is some(found) { found.from == from and found.sips == sips }

  @landings.first_where(landing => landing.from == from and landing.sips == sips)
}

pub fn Landings.remember(edit self, landing: Landing) {
  // The one that's kept got highest, and of those it's the latest.
  spec kept = old @find(landing.from, landing.sips)
  claim @find(landing.from, landing.sips)
    == if kept is some(higher) and higher.to.top > landing.to.top { higher } else { landing }

  // No landing is ever lost to one from another shelf, or with other water.
  claim every from: Shelf {
    every sips: Sips {
      if from != landing.from or sips != landing.sips {
        @find(from, sips) == (old self).find(from, sips)
      }
    }
  }

  match @landings.find_where(other => other.from == landing.from and other.sips == landing.sips) {
    some(index) => if not @landings[index].to.is_above(landing.to) { @landings[index] = landing }
    none => @landings.push(landing)
  }
}
