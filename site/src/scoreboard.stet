// The score, the result of a climb, and the bests.
import ./controls
import ./course { Shelf }
import ./presses { GuardedButton }
import ./records
import ./session

pub view Progress() {
  match session.game.mode {
    :practicing(tally) => {
      <div class="progress">
        <p><b>"Practicing"</b><span>"{tally.landed} of {tally.thrown} landed"</span></p>
      </div>
    }
    :climbing => <Score/>
  }
}

view Score() {
  live reached = session.game.shelf()

  <div class="progress">
    <div class="stairs" aria-hidden="true">
      for shelf in Shelf.all[1..] {
        <i
          class.reached={not shelf.is_above(@reached)}
          style.height="{shelf.top / Shelf.fridge.top * 100.0}%"
        ></i>
      }
    </div>
    <p>
      <b>"Shelf {Int(@reached)} of {Int(Shelf.fridge)}"</b>
      <span>{session.game.climb.throws.with_noun("throw", "throws")}</span>
    </p>
  </div>
}

pub view Victory() {
  live climb = session.game.climb
  live best = records.fewest_throws else @climb.throws

  if session.game.shows_result() {
    <section class="victory" aria-label="The result">
      <h2>"Top of the fridge!"</h2>
      <p>
        "{@climb.throws.with_noun("throw", "throws")}, with {@climb.sips.with_noun("sip", "sips")} left."
      </p>
      <div class="verdicts">
        <p>
          if @best < @climb.throws { "Your best is {@best}." } else { "That's your best yet." }
        </p>
        <p>
          if @climb.is_timed() { "This climb was timed." } else { "This climb wasn't timed." }
        </p>
      </div>
      <Bests/>
      <p class="note">"A lighter bottle flies far enough to skip some shelves."</p>
      <GuardedButton class="primary" on.press={controls.start_over()}>"Climb again"</GuardedButton>
    </section>
  }
}

pub view Bests() {
  <dl class="bests">
    <Best label="Best" throws={records.fewest_throws}/>
    <Best label="Timed best" throws={records.fewest_timed_throws}/>
  </dl>
}

view Best(label: Str, throws: Size?) {
  <div>
    <dt>{label}</dt>
    <dd>{throws?.with_noun("throw", "throws") else "None yet"}</dd>
  </div>
}
