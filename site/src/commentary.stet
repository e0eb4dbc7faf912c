// Shows the message over the kitchen.
import ./message { Message }
import ./session
import ./slots

pub view Commentary() {
  live latest = Message.of(session.game, slots.has_steady_hand, slots.has_unsaved_landing)

  <div class="message" role="status">
    if session.is_practicing { <span class="sr-only">"This is practice. "</span> }
    if @latest is some(latest) {
      <p class="commentary {latest.tone.name}">
        <b>{latest.headline}</b>
        <span>{latest.advice}</span>
      </p>
    }
  </div>
}
