// What the browser keeps between visits.
import json { Json }
import ./climb { Climb }

pub data Saved {
  climb: Climb = Climb(),
  fewest_throws: Size? = none,
  // With a steady hand, the flick is set on a slider and needs no timing.
  has_steady_hand: Bool = false,
  has_sound: Bool = true,
}

pub Saved is Json

pub fn Saved.record(edit self, climb: Climb) {
  claim @climb == climb
  claim if not climb.is_finished() { @fewest_throws == old @fewest_throws }
  claim if old @fewest_throws is some(before) { @fewest_throws is some(after) and after <= before }

  @climb = climb
  if climb.is_finished() {
    @fewest_throws = min(climb.throws, @fewest_throws else climb.throws)
  }
}
