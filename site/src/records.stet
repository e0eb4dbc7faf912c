// The bests, the open shelves and the remembered landing, as the player is shown them. A throw is
// saved as it's let go, so until its flight ends these are what was saved before it.
import ./landings { Landings }
import ./saved { Saved }
import ./session
import ./slots

var saved_before_flight = Saved()
var landings_before_flight = Landings()

live is_flying = session.game.phase is :flying(_)
live known = if @is_flying { @saved_before_flight } else { slots.latest }
live known_landings = if @is_flying { @landings_before_flight } else { slots.latest_landings }

pub live fewest_throws = @known.fewest_throws
pub live fewest_timed_throws = @known.fewest_timed_throws
pub live highest = @known.highest

// The one that's remembered from where the player stands, with the water that they have.
pub live landing = @known_landings.find(session.game.shelf(), session.game.climb.sips)

// This has to come before the throw is saved.
pub fn freeze_for_flight() {
  (@saved_before_flight, @landings_before_flight) = (slots.latest, slots.latest_landings)
}
