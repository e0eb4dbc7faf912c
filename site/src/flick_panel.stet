// The flick's meter, and the button that throws.
import ./controls
import ./forecast { ArcColor }
import ./game { Phase }
import ./keys
import ./outcome { Outcome }
import ./records
import ./session
import ./slots

// A miss leaves a mark on the meter, which points toward a better flick, unless the arc is at
// fault.
table mark(outcome: Outcome, color: ArcColor) -> Literal {
  _                                       | :amber(_, _) => "other"
  :under_turned(_) or :short_of_a_turn(_) | _            => "harder"
  :over_turned(_)                         | _            => "gentler"
  _                                       | _            => "other"
}

table button_label(phase: Phase, has_steady_hand: Bool, is_practicing: Bool) -> Literal {
  :flying(_)                  | _     | _     => "Skip ahead"
  :replaying(_) or :paused(_) | _     | false => "Back to the climb"
  :replaying(_) or :paused(_) | _     | true  => "Back to practice"
  _                           | true  | _     => "Throw"
  :aiming                     | false | _     => "Hold to flick"
  _                           | false | _     => "Let go to throw"
}

live flick = session.game.flick
live misses = session.game.similar_misses()
live marked = if records.landing?.arc == session.game.arc { records.landing } else { none }
live arc_color = session.game.arc_color()
live shows_result = session.game.shows_result()
live label = button_label(session.game.phase, slots.has_steady_hand, session.is_practicing)

pub view FlickPanel() {
  <section class="flick" aria-label="The throw">
    <h2>"Flick " <b>"{@flick}"</b></h2>
    if records.landing is some(landing) {
      <button
        class="my-arc"
        aria-disabled={session.game.phase is not :aiming}
        on.click={controls.take_remembered_arc()}
      >
        "My arc to the {landing.to.title}"
      </button>
    }
    <Meter/>
    <p class="note ends">
      <span>"gentle"</span>
      <span id="landed-flick" aria-live="polite">
        if @marked is some(landing) {
          <i class="star"></i>
          <span class="sr-only">"Flick "</span>
          "{landing.flick} landed"
        }
      </span>
      <span>"hard"</span>
    </p>
    if slots.has_steady_hand {
      <button
        class="primary"
        disabled={@shows_result}
        on.click={controls.press_flick(:pointer(event.id))}
      >
        {@label}
      </button>
    } else {
      <HoldButton/>
    }
  </section>
}

view Meter() {
  <div class="meter">
    <input
      type="range"
      aria-label="Flick"
      aria-describedby="landed-flick"
      min="0"
      max="100"
      disabled={not slots.has_steady_hand}
      aria-disabled={session.game.phase is not :aiming}
      value={@flick}
      on.keydown={keys.keep_arrows(event)}
      on.input={session.send(:set_flick(value))}
    />
    <div class="marks" aria-hidden="true">
      for i, miss in @misses key i {
        <i class={mark(miss.outcome, @arc_color)} style.left="{miss.flick}%"></i>
      }
      if @marked is some(landing) { <i class="star" style.left="{landing.flick}%"></i> }
    </div>
  </div>
}

// Handling `pointermove` makes the button follow a pointer that slides off it, so that it still
// hears the release.
view HoldButton() {
  <button
    class="primary"
    disabled={@shows_result}
    on.pointerdown={if event.button == 0 { controls.press_flick(:pointer(event.id)) }}
    on.pointermove={}
    on.pointerup={session.send(:release(:pointer(event.id)))}
    on.pointercancel={session.send(:stop_wind_up_or_replay)}
    on.contextmenu={event.prevent_default()}
    on.keydown.enter={keys.hold_flick(event, :enter)}
  >
    {@label}
  </button>
}
