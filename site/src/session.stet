// The page's state. The views read it, and change it only through these functions.
import ./climb { Climb }
import ./game { Game, Input }

pub var game = Game(Climb())

// With a steady hand, the flick is set on a slider and needs no timing.
pub var has_steady_hand = false

pub fn send(input: Input) { @game.handle(input) }

pub fn advance(seconds: F64) { @game.advance(seconds) }

pub fn toggle_steady_hand() {
  send(:cancel)
  @has_steady_hand = not @has_steady_hand
}

// What the big button does as it goes down, and the space bar too.
pub fn press_flick() {
  if @game.film_tick() is not none { return send(:skip) }
  send(if @has_steady_hand { :throw } else { :wind_up })
}

// A key or a button that's let go in another window is never reported.
task cancel_on_blur {
  loop {
    await Window.wait_for(["blur"])
    send(:cancel)
  }
}
