// What the browser keeps between visits.
import json { Json }
import ./climb { Climb }
import ./course { Shelf }

pub type Saved {
  pub readonly climb: Climb = Climb(),
  pub readonly fewest_throws: Size? = none,
  // This is of the climbs in which every throw was timed.
  pub readonly fewest_timed_throws: Size? = none,
  // The highest shelf that any climb has reached.
  pub readonly highest: Shelf = :floor,
  // With a steady hand, the flick is set on a slider and needs no timing.
  pub readonly has_steady_hand: Bool = false,
  pub readonly has_sound: Bool = true,
}
  claim every method except [start_over] { @climb.follows(old @climb) }
  claim every method {
    if old @fewest_throws is some(before) { @fewest_throws is some(after) and after <= before }
  }
  // No shelf that has been opened is ever locked again.
  claim every method { not (old @highest).is_above(@highest) }
  // A climb with a Steady hand throw in it never sets the timed best.
  claim every method {
    @fewest_timed_throws == old @fewest_timed_throws
      or (@climb.timed_throws == @climb.throws and @fewest_timed_throws == @climb.throws)
  }

pub Saved is Json

pub fn Saved.new() -> Saved { Saved {} }

const largest_count = 1_000_000_000

// The limit is on what's read, and not on the count's type, so that every throw can be counted.
pub fn Saved.read(text: Str) -> Saved? {
  claim if result is some(saved) { saved.climb.throws <= largest_count }
  claim if result?.fewest_throws is some(best) { best <= largest_count }
  claim if result?.fewest_timed_throws is some(best) { best <= largest_count }

  claim if result is some(saved) { not saved.climb.shelf.is_above(saved.highest) }
  claim if result?.fewest_throws is not none { result?.highest == :fridge }

  var saved = try json.try_decode<Saved>(text)

  // An older save doesn't say how high its climbs have been, but a best score means the top.
  saved.reach(if saved.fewest_throws is none { saved.climb.shelf } else { :fridge })
  larger_best = max(saved.fewest_throws else 0, saved.fewest_timed_throws else 0)
  if max(saved.climb.throws, larger_best) <= largest_count { saved } else { none }
}

pub type Change = move(from: Climb, to: Climb) | sound(is_on: Bool) | steady_hand(is_on: Bool)

pub fn Saved.apply(edit self, change: Change) {
  proved require if change is :move(from, to) { to.follows(from) }

  // Each change touches only what it's about.
  claim @has_sound == if change is :sound(is_on) { is_on } else { old @has_sound }
  claim @has_steady_hand == if change is :steady_hand(is_on) { is_on } else { old @has_steady_hand }
  claim @climb == if change is :move(from, to) and from == old @climb { to } else { old @climb }

  // A shelf is opened by a climb that reaches it, and by nothing else.
  claim @highest == match change {
    :move(from, to) if from == old @climb and to.shelf.is_above(old @highest) => to.shelf
    else => old @highest
  }

  // A climb becomes the best if it's at the top, and no earlier one got there in so few throws.
  spec is_best = change is :move(from, to)
    and from == old @climb
    and to.shelf == :fridge
    and not (old @fewest_throws is some(best) and best <= to.throws)
  claim @fewest_throws == if is_best { some(@climb.throws) } else { old @fewest_throws }

  // The same goes for the timed best, among the climbs that were timed.
  spec is_timed_best = change is :move(from, to)
    and from == old @climb
    and to.shelf == :fridge
    and to.is_timed()
    and not (old @fewest_timed_throws is some(best) and best <= to.throws)
  claim @fewest_timed_throws
    == if is_timed_best { some(@climb.throws) } else { old @fewest_timed_throws }

  match change {
    :move(from, to) => @record(from, to)
    :sound(is_on) => @has_sound = is_on
    :steady_hand(is_on) => @has_steady_hand = is_on
  }
}

// Saves a move from one climb to the next. If another tab has saved since `from`, this one's move
// is dropped, since it could bring back water or undo a landing.
fn Saved.record(edit self, from: Climb, to: Climb) {
  proved require to.follows(from)

  if from != @climb { return }
  @climb = to
  @reach(to.shelf)
  if not to.is_finished() { return }
  @fewest_throws = min(to.throws, @fewest_throws else to.throws)
  if to.is_timed() {
    @fewest_timed_throws = min(to.throws, @fewest_timed_throws else to.throws)
  }
}

fn Saved.reach(edit self, shelf: Shelf) {
  if shelf.is_above(@highest) { @highest = shelf }
}

pub fn Saved.start_over(edit self) {
  claim self == Saved { ..old self, climb: Climb() }

  @climb = Climb()
}
