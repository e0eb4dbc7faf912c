// What the keys and buttons do, where that's more than sending the game one input.
import widgets/dialog
import ./climb { Sips }
import ./game { Grip }
import ./records
import ./session { send }
import ./slots

// What the big button does as it goes down, and the space bar too.
pub fn press_flick(grip: Grip) {
  if session.game.film_tick() is not none { return send(:skip) }
  send(if slots.has_steady_hand { :throw } else { :wind_up(grip) })
}

pub fn take_remembered_arc() {
  if records.landing is some(remembered) { send(:aim(remembered.arc.peak())) }
}

// What a drop does, and its key too.
pub fn choose_drop(level: Sips) {
  claim if not old session.game.can_choose(level) { identical(session.game, old session.game) }

  // Whichever drop is pressed, it stops the sips or the game hears of it.
  claim session.game.goal is none or send(input: :head_for(level)) called

  // In a climb, a drop that isn't below the level neither adds water nor takes any.
  claim if not old session.game.is_practice() and level >= old session.game.climb.sips {
    session.game.climb == old session.game.climb and session.game.goal is none
  }

  if not session.game.can_choose(level) { return }
  if session.game.is_practice() and level > session.game.climb.sips {
    return session.pick_sips(level)
  }

  send(:head_for(level))
  session.take_due_sip()
}

// What Escape does, and a dialog as it opens.
pub fn stop_everything() {
  claim session.game.goal is none
    and session.game.phase is not :winding(_, _) | :replaying(_) | :paused(_)

  send(:stop_wind_up_or_replay)
  send(:stop_sips)
}

// A key or a button that's let go in another window is never reported, so leaving this one stops a
// wind-up. It ends a replay too, but the sips go on.
task stop_on_blur {
  loop {
    await Window.wait_for(["blur"])
    send(:stop_wind_up_or_replay)
  }
}

// These go by what the button shows, since another tab may have saved something else.
pub fn toggle_steady_hand() {
  // A steady hand has no button to let go of, so a wind-up can't go on. This ends a replay too.
  send(:stop_wind_up_or_replay)
  slots.save(:steady_hand(not slots.has_steady_hand))
}

pub fn toggle_sound() { slots.save(:sound(not slots.has_sound)) }

pub action start_over() {
  skip if running

  // A new climb leaves the settings alone.
  claim never uses toggle_sound
  claim never uses toggle_steady_hand

  if session.game.is_practice() { return }
  stop_everything()

  // The win that this tab shows may be one that another tab has already moved on from.
  session.catch_up()
  detail = "You'll be back on the floor, with a new bottle."
  if session.game.is_won()
      or await dialog.confirm("Start over?", detail: detail, accept: "Back to the floor") {
    if not session.game.is_practice() { session.begin_new_climb() }
  }
}
