// Paints one frame, from the back to the front.
import browser
import ../game { Game }
import ./furniture
import ./glass
import ./pen { Pen }
import ./room

pub fn draw(pen: Pen, game: Game) {
  room.draw(pen)
  furniture.draw(pen)
  glass.draw(pen, game.pose(), has_straw: game.is_sipping())
}
