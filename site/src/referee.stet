// Decides whether a throw was a landing. The referee knows nothing of the physics, and sees only a
// reading of the bottle for each tick, starting at the moment that it left the hand.
import math { tau }
import ./course { Shelf }

pub const ticks_per_second = 240

// A rest is steady once it has lasted this long, which is 0.4 seconds.
pub const steady_ticks = 96

claim steady_ticks * 10 == 4 * ticks_per_second

pub data Reading {
  // This is 0 when the bottle is upright, and keeps counting past a whole turn.
  angle: F64,
  is_touching: Bool = false,
  is_still: Bool = false,
  // The shelf that the bottle's base is flat on, if any.
  base_on: Shelf? = none,
}

pub type Verdict = landed(Shelf) | short_of_a_turn | not_standing

// At some tick the bottle had turned all the way round, and hadn't yet touched anything.
pub spec fn has_full_turn(readings: [Reading]) -> Bool {
  any tick in 0..readings.size {
    (readings[tick].angle - readings[0].angle).abs() >= tau
      and every earlier in 0..=tick { not readings[earlier].is_touching }
  }
}

// The throw ended with the bottle still, and on its base on this shelf, for long enough.
pub spec fn has_steady_rest(readings: [Reading], shelf: Shelf) -> Bool {
  readings.size >= steady_ticks and every tick in readings.size - steady_ticks..readings.size {
    readings[tick].is_still and readings[tick].base_on == shelf
  }
}

pub fn judge(readings: [Reading]) -> Verdict {
  claim every shelf: Shelf {
    (result == :landed(shelf)) == (has_full_turn(readings) and has_steady_rest(readings, shelf))
  }

  // A bottle that's only rolled along never scores, however far it turns.
  claim if readings.all(reading => reading.is_touching) { result is not :landed(_) }

  shelf = resting_place(readings) else return :not_standing
  if turns_in_the_air(readings) { :landed(shelf) } else { :short_of_a_turn }
}

fn turns_in_the_air(readings: [Reading]) -> Bool {
  claim result == has_full_turn(readings)

  for reading in readings {
    if reading.is_touching { return false }
    if (reading.angle - readings[0].angle).abs() >= tau { return true }
  }

  false
}

fn resting_place(readings: [Reading]) -> Shelf? {
  claim every shelf: Shelf { (result == shelf) == has_steady_rest(readings, shelf) }

  if readings.size < steady_ticks { return none }
  place = readings[readings.size - 1].base_on
  for tick in readings.size - steady_ticks..readings.size {
    if not readings[tick].is_still or readings[tick].base_on != place { return none }
  }

  place
}
