// How far the player has got, and how much water is left. Other files can't write these fields, so
// `sip` and `record_throw` are the only ways in which a climb changes.
import json { Json }
import ./course { Shelf }
import ./referee { Reading, has_full_turn, has_steady_rest }

pub const starting_sips = 8

pub type Sips = Int where 0 <= it <= starting_sips

pub type Climb { pub readonly shelf: Shelf, pub readonly sips: Sips, pub readonly throws: Size }
  claim every method { @follows(old self) }

pub Climb is Json

// Whether this could be a later moment of the same climb: no refill, no fall, and no throw undone.
pub spec fn Climb.follows(self, earlier: Climb) -> Bool {
  @sips <= earlier.sips and @shelf.top >= earlier.shelf.top and @throws >= earlier.throws
}

pub fn Climb.new() -> Climb {
  claim result.shelf == :floor and result.sips == starting_sips and result.throws == 0

  Climb { shelf: :floor, sips: starting_sips, throws: 0 }
}

pub fn Climb.is_finished(self) -> Bool {
  claim result == (every shelf: Shelf { shelf.top <= @shelf.top })

  @shelf == :fridge
}

pub fn Climb.sip(edit self) {
  claim @sips == max(old @sips - 1, 0)
  claim @shelf == old @shelf and @throws == old @throws

  if @sips > 0 { @sips -= 1 }
}

pub fn Climb.record_throw(edit self, readings: [Reading]) {
  // A landing on any higher shelf moves the climb there.
  claim every shelf: Shelf {
    if shelf.is_above(old @shelf) and is_landing(readings, shelf) { @shelf == shelf }
  }

  // Anything else is a miss, which returns to the last shelf reached.
  claim @shelf == old @shelf or is_landing(readings, @shelf)
  claim @throws == old @throws + 1

  // No throw, however bad, loses height or spills water.
  claim @shelf.top >= (old @shelf).top
  claim @sips == old @sips

  @throws += 1
  if referee.judge(readings) is :landed(shelf) and shelf.is_above(@shelf) { @shelf = shelf }
}

pub spec fn is_landing(readings: [Reading], shelf: Shelf) -> Bool {
  has_full_turn(readings) and has_steady_rest(readings, shelf)
}
