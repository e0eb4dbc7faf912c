// The game that this tab is playing. The views read it, and only these functions change it.
import ./climb { Climb, Sips }
import ./course { Shelf }
import ./cues
import ./game { Game, Input, Phase }
import ./records
import ./saved { Saved }
import ./slots
import ./sound

// This is the game on the screen. During practice, the climb's game is set aside.
pub var game = saved_game()
var set_aside: Game? = none

pub live is_practicing = @game.is_practice()
live current_climb = @set_aside?.climb else @game.climb

tested claim @is_practicing == (@set_aside is not none)

// The climb is always the saved one, so no older copy of the game can be put back.
tested claim @current_climb == slots.latest.climb

// A steady hand has no button to let go of, so a wind-up would never end.
tested claim if slots.has_steady_hand { @game.phase is not :winding(_, _) }

pub fn send(input: Input) {
  claim follow_through(old_climb: old @game.climb) called

  (phase, climb) = (@game.phase, @game.climb)
  @game.handle(input)
  follow_through(phase, climb)
}

pub fn advance(seconds: F64) {
  claim follow_through(old_climb: old @game.climb) called

  // Once the sips are stopped, time alone neither takes one nor starts them again. `Game` allows
  // a sip or a goal only while the player aims.
  claim if old @game.goal is none and old @game.phase is :aiming {
    @game.goal is none and @game.climb.sips == old @game.climb.sips
  }

  (phase, climb) = (@game.phase, @game.climb)
  @game.advance(seconds)
  follow_through(phase, climb)
  take_due_sip()
}

// A sip on the way to a drop is the input that Take a sip sends, so it's shown, heard and saved
// in the same way.
pub fn take_due_sip() {
  claim if old @game.goal is none { identical(@game, old @game) }

  if @game.is_sip_due() { send(:sip) }
}

// What follows each input and each frame. If the bottle has just been let go, this hides how its
// flight will end. It then saves what has changed, and plays any sound that's due.
fn follow_through(old_phase: Phase, old_climb: Climb) {
  proved require @game.climb.follows(old_climb)
  claim if not old @game.is_practice() {
    old @game.climb == old_climb or slots.save(:move(old_climb, old @game.climb)) called
  }

  lets_go = old_phase is :swinging(_) and @game.phase is :flying(_)
  if lets_go { records.freeze_for_flight() }
  if not @game.is_practice() and @game.climb != old_climb {
    slots.save(:move(old_climb, @game.climb))
  }

  if lets_go { slots.remember_landing() }
  if slots.has_sound and cues.cue(old_phase, old_climb.sips, @game) is some(cue) { sound.play(cue) }
}

fn saved_game() -> Game {
  claim result.climb == slots.latest.climb and result.goal is none

  Game(slots.latest.climb)
}

// Every tab plays the same climb, so an old one can't bring back water or undo a landing.
pub fn follow_other_tab() {
  if slots.latest.climb != @current_climb {
    if @game.is_practice() { @set_aside = saved_game() } else { @game = saved_game() }
  }

  if slots.has_steady_hand and @game.phase is :winding(_, _) { send(:stop_wind_up_or_replay) }
}

// Follows another tab's move that this one hasn't yet been told of.
pub fn catch_up() {
  slots.read_again()
  follow_other_tab()
}

pub fn begin_new_climb() {
  proved require not @game.is_practice()
  claim Saved.start_over called

  slots.save_new_climb()
  @game = saved_game()
}

pub fn toggle_practice() {
  claim if old @game.is_throwing() { identical(@game, old @game) }
  claim @game.goal is none

  if @game.is_throwing() { return }
  match @set_aside.take() {
    some(climbing) => @game = climbing
    none => @set_aside = replace(edit @game, @game.practice())
  }

  // The climb may have been on its way to a drop when it was set aside.
  send(:stop_sips)
}

// The two picks go around `send` and `follow_through`, which are for moves. A pick may add water or
// lose height, as no move can. It leaves nothing to save, and a lighter bottle mustn't sound like
// a sip.
pub fn pick_shelf(shelf: Shelf) {
  claim if shelf.is_above(old records.highest) { identical(@game, old @game) }

  if not shelf.is_above(records.highest) { @game.pick(shelf, @game.climb.sips) }
}

pub fn pick_sips(sips: Sips) {
  claim @game.climb.shelf == old @game.climb.shelf

  @game.pick(@game.climb.shelf, sips)
}
