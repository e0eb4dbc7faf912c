// How far the player has got, and how much water is left. Other files can't write these fields, so
// `sip` and `record_throw` are the only ways in which a climb changes.
import json { Json }
import ./course { Shelf }
import ./referee { Reading, has_full_turn, has_steady_rest }

pub const starting_sips = 8

pub type Sips = Int where 0 <= it <= starting_sips

pub type Climb {
  pub readonly shelf: Shelf,
  pub readonly sips: Sips,
  pub readonly throws: Size,
  // An older save doesn't have this, so none of its throws counts as timed.
  pub readonly timed_throws: Size = 0,
}
  claim @timed_throws <= @throws
  claim every method { @follows(old self) }

pub Climb is Json

// Whether this could be a later moment of the same climb: no refill, no fall, no throw undone,
// and no throw with Steady hand forgotten.
pub spec fn Climb.follows(self, earlier: Climb) -> Bool {
  @sips <= earlier.sips
    and @shelf.top >= earlier.shelf.top
    and @throws >= earlier.throws
    and @throws - @timed_throws >= earlier.throws - earlier.timed_throws
}

pub fn Climb.new() -> Climb {
  claim result.shelf == :floor and result.sips == starting_sips and result.throws == 0

  Climb { shelf: :floor, sips: starting_sips, throws: 0 }
}

// What stands in for the climb in practice. No throw is recorded in it, and it's never saved.
pub fn Climb.for_practice(shelf: Shelf, sips: Sips) -> Climb { Climb { shelf, sips, throws: 0 } }

pub fn Climb.is_finished(self) -> Bool {
  claim result == (every shelf: Shelf { shelf.top <= @shelf.top })

  @shelf == :fridge
}

pub fn Climb.is_timed(self) -> Bool { @timed_throws == @throws }

pub fn Climb.sip(edit self) {
  claim @sips == max(old @sips - 1, 0)
  claim @shelf == old @shelf and @throws == old @throws and @is_timed() == old @is_timed()

  if @sips > 0 { @sips -= 1 }
}

pub fn Climb.record_throw(edit self, readings: [Reading], is_timed: Bool) {
  // A landing on any higher shelf moves the climb there.
  claim every shelf: Shelf {
    if shelf.is_above(old @shelf) and is_landing(readings, shelf) { @shelf == shelf }
  }

  // Anything else is a miss, which returns to the last shelf reached.
  claim @shelf == old @shelf or is_landing(readings, @shelf)
  claim @throws == old @throws + 1
  claim @is_timed() == (is_timed and old @is_timed())

  // No throw, however bad, loses height or spills water.
  claim @shelf.top >= (old @shelf).top
  claim @sips == old @sips

  @throws += 1
  if is_timed { @timed_throws += 1 }
  if referee.judge(readings) is :landed(shelf) and shelf.is_above(@shelf) { @shelf = shelf }
}

pub spec fn is_landing(readings: [Reading], shelf: Shelf) -> Bool {
  has_full_turn(readings) and has_steady_rest(readings, shelf)
}
