// What the browser keeps, and all of its tabs share. No other file touches its storage.
import storage
import ./landings { Landings }
import ./saved { Change, Saved }
import ./session

live slot = storage.slot(
  "flip-the-bottle",
  Saved(),
  from_text: Saved.read,
  on.outside_change: session.follow_other_tab(),
)

// These have a slot of their own, so that no practice throw writes over the climb. The slot's
// notice that a save has failed would give a landing away, so the message tells of that instead.
live landings_slot = storage.slot(
  "flip-the-bottle-landings",
  Landings(),
  from_text: Landings.read,
  shows_notice: false,
)

// These two give away how a flight will end, so the views go by `records`.
pub live latest = @slot.value
pub live latest_landings = @landings_slot.value

pub live has_unsaved_landing = @landings_slot.has_failed
pub live has_steady_hand = @slot.value.has_steady_hand
pub live has_sound = @slot.value.has_sound

pub fn save(change: Change) {
  // The only move that can be saved is the one that the game has made, and never in practice.
  proved require if change is :move(from, to) {
    to == session.game.climb and to.follows(from) and not session.game.is_practice()
  }

  claim Saved.apply(change: change) called

  @slot.change(it => it.apply(change))
}

pub fn save_new_climb() { @slot.change(it => it.start_over()) }

// Saves the landing that the flight will end in, if there's going to be one.
pub fn remember_landing() {
  thrown = session.game.landing() else return
  @landings_slot.change(it => it.remember(thrown))
}

pub fn read_again() { @slot.read_again() }
