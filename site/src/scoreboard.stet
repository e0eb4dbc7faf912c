// What the page says about the climb so far.
import ./course { Shelf }
import ./double_click
import ./game { Game }
import ./session

pub view Progress() {
  match session.game.tally {
    some(tally) => {
      <div class="progress">
        <p><b>"Practicing"</b><span>"{tally.landed} of {tally.thrown} landed"</span></p>
      </div>
    }
    none => <Score/>
  }
}

view Score() {
  live reached = session.game.shelf()

  <div class="progress">
    <div class="stairs" aria-hidden="true">
      for shelf in Shelf.all[1..] {
        <i
          class.reached={not shelf.is_above(@reached)}
          style.height="{shelf.top / Shelf.fridge.top * 100.0}%"
        ></i>
      }
    </div>
    <p>
      <b>"Shelf {Int(@reached)} of {Int(Shelf.fridge)}"</b>
      <span>{session.game.climb.throws.with_noun("throw", "throws")}</span>
    </p>
  </div>
}

type Tone = plain | cheer | warning

data Remark { headline: Text, advice: Text, tone: Tone = :plain }

fn remark(game: Game, has_steady_hand: Bool, is_unsaved: Bool) -> Remark? {
  if game.phase is not :aiming { return none }

  // Whatever has just happened, an amber arc is the next thing to put right.
  latest = try news(game, has_steady_hand, is_unsaved)
  :amber(_, flaw) = game.arc_color() else return latest
  Remark { headline: latest.headline, advice: flaw.advice, tone: :warning }
}

fn news(game: Game, has_steady_hand: Bool, is_unsaved: Bool) -> Remark? {
  if game.was_hasty and not has_steady_hand {
    advice = "Let go when the flick looks right, or turn on Steady hand."
    return Remark { headline: "Keep holding", advice }
  }

  // In practice, what came of a throw isn't news once another shelf has been picked.
  if game.attempt is some(attempt) and (not game.is_practice() or attempt.from == game.shelf()) {
    told = Remark { headline: attempt.outcome.headline(), advice: attempt.outcome.advice() }
    if attempt.outcome is :climbed(_, _) {
      cheer = Remark { ..told, tone: :cheer }
      if is_unsaved {
        return Remark { ..cheer, advice: "This landing couldn't be saved." }
      }

      if not game.is_practice() { return cheer }
      return Remark { ..cheer, advice: "Back to the {attempt.from.title} for another go." }
    }

    // A miss with an amber arc says nothing about the flick for a better one.
    if attempt.color is not :amber(_, _) or game.arc_color() is :amber(_, _) { return told }
  }

  target = game.arc_color().target() else try game.shelf().next()
  how = if has_steady_hand { "set the flick, and throw" } else { "hold to flick, and let go" }
  Remark {
    headline: "Flip it onto the {target.title}",
    advice: "Drag to shape the arc. Then {how}.",
  }
}

pub view Commentary() {
  live latest = remark(session.game, session.has_steady_hand, session.has_unsaved_landing)

  <div class="message" role="status">
    if session.is_practicing { <span class="sr-only">"This is practice. "</span> }
    if @latest is some(latest) {
      <p class="commentary {latest.tone.name}">
        <b>{latest.headline}</b>
        <span>{latest.advice}</span>
      </p>
    }
  </div>
}

pub view Victory() {
  live climb = session.game.climb
  live best = session.fewest_throws else @climb.throws

  if session.game.is_won() and session.game.phase is :aiming {
    <section class="victory" aria-label="The result">
      <h2>"Top of the fridge!"</h2>
      <p>
        "{@climb.throws.with_noun("throw", "throws")}, with {@climb.sips.with_noun("sip", "sips")} left."
      </p>
      <div class="verdicts">
        <p>
          if @best < @climb.throws { "Your best is {@best}." } else { "That's your best yet." }
        </p>
        <p>
          if @climb.is_timed() { "This climb was timed." } else { "This climb wasn't timed." }
        </p>
      </div>
      <Bests/>
      <p class="note">"A lighter bottle flies far enough to skip some shelves."</p>
      <ClimbAgain/>
    </section>
  }
}

// A finger clicks whatever is under it as it lifts, even a button that has appeared since it came
// down. So a click counts only if its press began here, or if it has no press, as with Enter.
view ClimbAgain() {
  var is_pressed = false

  <button
    class="primary"
    on.pointerdown={@is_pressed = not double_click.is_second_click(event)}
    on.click={if @is_pressed or event.click_count == 0 { session.start_over() }}
  >
    "Climb again"
  </button>
}

pub view Bests() {
  <dl class="bests">
    <Best label="Best" throws={session.fewest_throws}/>
    <Best label="Timed best" throws={session.fewest_timed_throws}/>
  </dl>
}

view Best(label: Str, throws: Size?) {
  <div>
    <dt>{label}</dt>
    <dd>{throws?.with_noun("throw", "throws") else "None yet"}</dd>
  </div>
}
