// Paints one frame, from the back to the front.
import browser
import ../game { Game }
import ./cat
import ./confetti
import ./flight
import ./furniture
import ./glass
import ./guide
import ./pen { Pen }
import ./room

// `clock` drives the decorations, and is none for someone who has asked for less motion.
pub fn draw(pen: Pen, game: Game, is_dragging: Bool, clock: F64?) {
  pose = game.pose()
  room.draw(pen)
  furniture.draw(pen)
  cat.draw(pen, pose.center, clock else 0.0, game.is_won())
  match game.film_tick() {
    some(tick) => draw_flight(pen, game, tick)
    none => if not game.is_won() { draw_aim(pen, game, is_dragging) }
  }

  glass.draw(pen, pose)
  if clock is not none { draw_cheer(pen, game) }
}

fn draw_cheer(pen: Pen, game: Game) {
  attempt = game.attempt else return
  if game.film_tick() is none and attempt.outcome is :climbed(_, _) {
    confetti.draw(pen, attempt.film.last_bottle.shell.center, game.seconds_since_film)
  }
}

fn draw_flight(pen: Pen, game: Game, tick: F64) {
  attempt = game.attempt else return
  flight.draw_trail(pen, attempt.film, tick)
  flight.draw_dial(pen, attempt.film, tick)
}

fn draw_aim(pen: Pen, game: Game, is_dragging: Bool) {
  // The trail of a miss stays, to aim the next throw by.
  if game.attempt is some(attempt) and attempt.from == game.shelf() {
    flight.draw_trail(pen, attempt.film, F64.infinity())
  }

  guide.draw(pen, game.climb, game.arc, is_dragging or game.shows_reach())
}
