// What the page says about the climb so far.
import ./course { Shelf }
import ./session

pub view Progress() {
  live reached = session.game.shelf()

  <div class="progress">
    <div class="stairs" aria-hidden="true">
      for shelf in Shelf.all[1..] {
        <i
          class.reached={not shelf.is_above(@reached)}
          style.height="{shelf.top / Shelf.fridge.top * 100.0}%"
        ></i>
      }
    </div>
    <p>
      <b>"Shelf {Int(@reached)} of {Int(Shelf.fridge)}"</b>
      <span>{session.game.climb.throws.with_noun("throw", "throws")}</span>
    </p>
  </div>
}

pub view Commentary() {
  live is_aiming = session.game.phase is :aiming
  live outcome = session.game.attempt?.outcome

  <div
    class="commentary"
    role="status"
    class.cheer={@is_aiming and @outcome is some(:climbed(_, _))}
  >
    if @is_aiming and @outcome is some(outcome) {
      <b>{outcome.headline()}</b>
      <span>{outcome.advice()}</span>
    } else if @is_aiming and session.game.shelf().next() is some(next) {
      <b>"Flip it onto the {next.title}"</b>
      <span>"Drag to shape the arc. Then set the flick, and throw."</span>
    }
  </div>
}
