// What the browser keeps between visits.
import json { Json }
import ./climb { Climb }

pub data Saved {
  climb: Climb = Climb(),
  fewest_throws: Size? = none,
  // With a steady hand, the flick is set on a slider and needs no timing.
  has_steady_hand: Bool = false,
  has_sound: Bool = true,
}

pub Saved is Json

pub fn Saved.record(edit self, climb: Climb) {
  claim @climb == climb

  // A climb becomes the best if it's at the top, and no earlier one got there in so few throws.
  spec was_matched = old @fewest_throws is some(best) and best <= climb.throws
  spec is_best = climb.shelf == :fridge and not was_matched
  claim @fewest_throws == if is_best { some(climb.throws) } else { old @fewest_throws }
  claim if old @fewest_throws is some(before) { @fewest_throws is some(after) and after <= before }

  @climb = climb
  if climb.is_finished() {
    @fewest_throws = min(climb.throws, @fewest_throws else climb.throws)
  }
}
