// Paints one frame, from the back to the front.
import browser
import ../game { Game }
import ./furniture
import ./glass
import ./guide
import ./pen { Pen }
import ./room

pub fn draw(pen: Pen, game: Game, is_dragging: Bool) {
  room.draw(pen)
  furniture.draw(pen)
  if game.phase is :aiming {
    guide.draw(pen, game.climb, game.arc, is_dragging or game.is_sipping())
  }

  glass.draw(pen, game.pose(), has_straw: game.is_sipping())
}
