// Paints one frame, from the back to the front.
import browser
import ../game { Game }
import ./flight
import ./furniture
import ./glass
import ./guide
import ./pen { Pen }
import ./room

pub fn draw(pen: Pen, game: Game, is_dragging: Bool) {
  room.draw(pen)
  furniture.draw(pen)
  match game.film_tick() {
    some(tick) => draw_flight(pen, game, tick)
    none => if not game.is_won() { draw_aim(pen, game, is_dragging) }
  }

  glass.draw(pen, game.pose(), has_straw: game.is_sipping())
}

fn draw_flight(pen: Pen, game: Game, tick: F64) {
  attempt = game.attempt else return
  flight.draw_trail(pen, attempt.film, tick)
  flight.draw_dial(pen, attempt.film, tick)
}

fn draw_aim(pen: Pen, game: Game, is_dragging: Bool) {
  // The trail of a miss stays, to aim the next throw by.
  if game.attempt is some(attempt) and attempt.from == game.shelf() {
    flight.draw_trail(pen, attempt.film, F64.infinity())
  }

  guide.draw(pen, game.climb, game.arc, is_dragging or game.is_sipping())
}
