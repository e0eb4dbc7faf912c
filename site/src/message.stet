// Chooses the message over the kitchen: first its topic, which gives the headline, and then its
// advice. In each of those matches, the first arm that fits wins.
import ./course { Shelf }
import ./forecast { ArcColor }
import ./game { Game }
import ./outcome { Outcome }

pub type Tone = plain | cheer | warning

pub data Message { headline: Text, advice: Text, tone: Tone }

type Topic = hasty_press | landing(Outcome) | miss(Outcome) | next_throw(target: Shelf)

// There's a message only while the player aims.
pub fn Message.of(game: Game, has_steady_hand: Bool, has_unsaved_landing: Bool) -> Message? {
  if game.phase is not :aiming { return none }

  color = game.arc_color()
  topic = try choose_topic(game, color, has_steady_hand)
  advice = match topic {
    // Whatever has just happened, an amber arc is the next thing to put right.
    _ if color is :amber(_, flaw) => "{flaw.advice}"
    :hasty_press => "Let go when the flick looks right, or turn on Steady hand."
    :landing(_) if has_unsaved_landing => "This landing couldn't be saved."
    :landing(_) if game.is_practice() => "Back to the {game.shelf().title} for another go."
    :landing(outcome) | :miss(outcome) => outcome.advice()
    :next_throw(_) if has_steady_hand => "Drag to shape the arc. Then set the flick, and throw."
    :next_throw(_) => "Drag to shape the arc. Then hold to flick, and let go."
  }

  Message { headline: headline(topic), advice, tone: tone(topic, color) }
}

// There's none at the top if the winning throw has been forgotten, as it is by a reload.
fn choose_topic(game: Game, color: ArcColor, has_steady_hand: Bool) -> Topic? {
  match news(game, color) {
    _ if game.was_hasty and not has_steady_hand => :hasty_press
    some(outcome) if outcome is :climbed(_, _) => :landing(outcome)
    some(outcome) => :miss(outcome)
    none => :next_throw(color.target() else try game.shelf().next())
  }
}

// What came of the last throw, for as long as that's worth telling.
fn news(game: Game, color: ArcColor) -> Outcome? {
  attempt = try game.attempt
  has_picked_another_shelf = game.is_practice() and attempt.from != game.shelf()

  // A miss with an amber arc says nothing about the flick for a better one.
  was_amber_miss = attempt.color is :amber(_, _) and attempt.outcome is not :climbed(_, _)
  has_mended_the_arc = was_amber_miss and color is not :amber(_, _)
  if has_picked_another_shelf or has_mended_the_arc { none } else { attempt.outcome }
}

table headline(topic: Topic) -> Text {
  :hasty_press                        => "Keep holding"
  :landing(outcome) or :miss(outcome) => outcome.headline()
  :next_throw(target)                 => "Flip it onto the {target.title}"
}

table tone(topic: Topic, color: ArcColor) -> Tone {
  _           | :amber(_, _) => :warning
  :landing(_) | _            => :cheer
  _           | _            => :plain
}
