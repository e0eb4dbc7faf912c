// What the browser keeps between visits.
import json { Json }
import ./climb { Climb }

pub type Saved {
  pub readonly climb: Climb = Climb(),
  pub readonly fewest_throws: Size? = none,
  // With a steady hand, the flick is set on a slider and needs no timing.
  pub has_steady_hand: Bool = false,
  pub has_sound: Bool = true,
}
  claim every method except [start_over] { @climb.follows(old @climb) }
  claim every method {
    if old @fewest_throws is some(before) { @fewest_throws is some(after) and after <= before }
  }

pub Saved is Json

pub fn Saved.new() -> Saved { Saved {} }

// Saves a move from one climb to the next. If another tab has saved since `from`, this one's move
// is dropped, since it could bring back water or undo a landing.
pub fn Saved.record(edit self, from: Climb, to: Climb) {
  proved require to.follows(from)

  spec is_current = from == old @climb
  claim if is_current { @climb == to } else { self == old self }

  // A climb becomes the best if it's at the top, and no earlier one got there in so few throws.
  spec was_matched = old @fewest_throws is some(best) and best <= to.throws
  spec is_best = is_current and to.shelf == :fridge and not was_matched
  claim @fewest_throws == if is_best { some(to.throws) } else { old @fewest_throws }

  if from != @climb { return }
  @climb = to
  if to.is_finished() {
    @fewest_throws = min(to.throws, @fewest_throws else to.throws)
  }
}

pub fn Saved.start_over(edit self) {
  claim self == Saved { ..old self, climb: Climb() }

  @climb = Climb()
}
