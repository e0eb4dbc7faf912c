// The shelf and the bottle to practice with.
import icons { Icon }
import ./climb { starting_sips }
import ./course { Shelf }
import ./records
import ./session

live chosen_shelf = session.game.shelf()
live chosen_sips = session.game.climb.sips
live is_busy = session.game.is_throwing()

pub view PracticePanel() {
  <section class="practice" aria-label="What to practice">
    <div class="shelves" role="group" aria-label="Shelf to throw from">
      for shelf in Shelf.all.filter(shelf => shelf != :fridge) {
        is_locked = shelf.is_above(records.highest)
        <button
          aria-label={if is_locked { "{shelf.title}, locked" } else { "{shelf.title}" }}
          aria-pressed={shelf == @chosen_shelf}
          aria-disabled={@is_busy}
          disabled={is_locked}
          on.click={session.pick_shelf(shelf)}
        >
          if is_locked { <Icon name={icons.lock}/> }
          {shelf.title}
        </button>
      }
    </div>
    <div class="sips" role="group" aria-label="Water in the bottle">
      <span aria-hidden="true">"Sips"</span>
      for sips in 0..=starting_sips {
        <button
          aria-label={sips.with_noun("sip", "sips")}
          aria-pressed={sips == @chosen_sips}
          aria-disabled={@is_busy}
          on.click={session.pick_sips(sips)}
        >
          "{sips}"
        </button>
      }
    </div>
  </section>
}
