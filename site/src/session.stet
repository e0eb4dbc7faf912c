// The page's state. The views read it, and change it only through these functions.
import widgets/dialog
import ./climb { Climb, Sips }
import ./course { Shelf }
import ./cues
import ./game { Game, Grip, Input, Phase }
import ./records
import ./saved { Saved }
import ./slots
import ./sound

// This is the game on the screen. During practice, the climb's game is set aside.
pub var game = saved_game()
var set_aside: Game? = none

pub live is_practicing = @game.is_practice()
live current_climb = @set_aside?.climb else @game.climb

tested claim @is_practicing == (@set_aside is not none)

// The climb is always the saved one, so no older copy of the game can be put back.
tested claim @current_climb == slots.latest.climb

// A steady hand has no button to let go of, so a wind-up would never end.
tested claim if slots.has_steady_hand { @game.phase is not :winding(_, _) }

pub fn send(input: Input) {
  claim follow_through(old_climb: old @game.climb) called

  (phase, climb) = (@game.phase, @game.climb)
  @game.handle(input)
  follow_through(phase, climb)
}

pub fn advance(seconds: F64) {
  claim follow_through(old_climb: old @game.climb) called

  // Once the sips are stopped, time alone neither takes one nor starts them again. `Game` allows
  // a sip or a goal only while the player aims.
  claim if old @game.goal is none and old @game.phase is :aiming {
    @game.goal is none and @game.climb.sips == old @game.climb.sips
  }

  (phase, climb) = (@game.phase, @game.climb)
  @game.advance(seconds)
  follow_through(phase, climb)
  take_due_sip()
}

// What a drop does, and its key too.
pub fn choose_drop(level: Sips) {
  claim if not old @game.can_choose(level) { identical(@game, old @game) }

  // Whichever drop is pressed, it stops the sips or the game hears of it.
  claim @game.goal is none or send(input: :head_for(level)) called

  // In a climb, a drop that isn't below the level neither adds water nor takes any.
  claim if not old @game.is_practice() and level >= old @game.climb.sips {
    @game.climb == old @game.climb and @game.goal is none
  }

  if not @game.can_choose(level) { return }
  if @game.is_practice() and level > @game.climb.sips { return pick_sips(level) }
  send(:head_for(level))
  take_due_sip()
}

// A sip on the way to a drop is the input that Take a sip sends, so it's shown, heard and saved
// in the same way.
fn take_due_sip() {
  claim if old @game.goal is none { identical(@game, old @game) }

  if @game.is_sip_due() { send(:sip) }
}

// What Escape does, and a dialog as it opens.
pub fn stop_everything() {
  claim @game.goal is none and @game.phase is not :winding(_, _) | :replaying(_) | :paused(_)

  send(:stop_wind_up_or_replay)
  send(:stop_sips)
}

// What follows each input and each frame. If the bottle has just been let go, this hides how its
// flight will end. It then saves what has changed, and plays any sound that's due.
fn follow_through(old_phase: Phase, old_climb: Climb) {
  proved require @game.climb.follows(old_climb)
  claim if not old @game.is_practice() {
    old @game.climb == old_climb or slots.save(:move(old_climb, old @game.climb)) called
  }

  lets_go = old_phase is :swinging(_) and @game.phase is :flying(_)
  if lets_go { records.freeze_for_flight() }
  if not @game.is_practice() and @game.climb != old_climb {
    slots.save(:move(old_climb, @game.climb))
  }

  if lets_go { slots.remember_landing() }
  if slots.has_sound and cues.cue(old_phase, old_climb.sips, @game) is some(cue) { sound.play(cue) }
}

fn saved_game() -> Game {
  claim result.climb == slots.latest.climb and result.goal is none

  Game(slots.latest.climb)
}

// Every tab plays the same climb, so an old one can't bring back water or undo a landing.
pub fn follow_other_tab() {
  if slots.latest.climb != @current_climb {
    if @game.is_practice() { @set_aside = saved_game() } else { @game = saved_game() }
  }

  if slots.has_steady_hand and @game.phase is :winding(_, _) { send(:stop_wind_up_or_replay) }
}

pub fn toggle_practice() {
  claim if old @game.is_throwing() { identical(@game, old @game) }
  claim @game.goal is none

  if @game.is_throwing() { return }
  match @set_aside.take() {
    some(climbing) => @game = climbing
    none => @set_aside = replace(edit @game, @game.practice())
  }

  // The climb may have been on its way to a drop when it was set aside.
  send(:stop_sips)
}

pub fn pick_shelf(shelf: Shelf) {
  claim if shelf.is_above(old records.highest) { identical(@game, old @game) }

  if not shelf.is_above(records.highest) { @game.pick(shelf, @game.climb.sips) }
}

pub fn pick_sips(sips: Sips) {
  claim @game.climb.shelf == old @game.climb.shelf

  @game.pick(@game.climb.shelf, sips)
}

pub action start_over() {
  skip if running

  // A new climb leaves the settings alone.
  claim never uses toggle_sound
  claim never uses toggle_steady_hand

  if @game.is_practice() { return }
  stop_everything()
  detail = "You'll be back on the floor, with a new bottle."
  if is_climb_over()
      or await dialog.confirm("Start over?", detail: detail, accept: "Back to the floor") {
    if not @game.is_practice() { begin_new_climb() }
  }
}

// The win that this tab shows may be one that another tab has already moved on from.
fn is_climb_over() -> Bool {
  claim if result { @game.climb.shelf == :fridge }

  slots.read_again()
  follow_other_tab()
  @game.is_won()
}

fn begin_new_climb() {
  proved require not @game.is_practice()
  claim Saved.start_over called

  slots.save_new_climb()
  @game = saved_game()
}

// These go by what the button shows, since another tab may have saved something else.
pub fn toggle_steady_hand() {
  // A steady hand has no button to let go of, so a wind-up can't go on. This ends a replay too.
  send(:stop_wind_up_or_replay)
  slots.save(:steady_hand(not slots.has_steady_hand))
}

pub fn toggle_sound() { slots.save(:sound(not slots.has_sound)) }

pub fn take_remembered_arc() {
  if records.landing is some(remembered) { send(:aim(remembered.arc.peak())) }
}

// What the big button does as it goes down, and the space bar too.
pub fn press_flick(grip: Grip) {
  if @game.film_tick() is not none { return send(:skip) }
  send(if slots.has_steady_hand { :throw } else { :wind_up(grip) })
}

// A key or a button that's let go in another window is never reported, so leaving this one stops a
// wind-up. It ends a replay too, but the sips go on.
task stop_on_blur {
  loop {
    await Window.wait_for(["blur"])
    send(:stop_wind_up_or_replay)
  }
}
