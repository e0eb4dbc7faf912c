// Which sound goes with a change in the game.
import ./climb { Sips }
import ./game { Game, Phase }
import ./referee { Reading }

pub type Cue = glug | whoosh | thud | clatter | fanfare | sigh

// A touch is heard only after this many ticks in the air, so that a bottle that's settling is
// quiet.
const shortest_hop = 12

// `before` and `sips_before` are how the game stood before an input or a frame.
pub fn cue(before: Phase, sips_before: Sips, game: Game) -> Cue? {
  if game.climb.sips < sips_before { return :glug }

  attempt = try game.attempt
  match (before, game.phase) {
    (:flying(from), :flying(to)) | (:replaying(from), :replaying(to)) => {
      if not has_impact(attempt.film.readings, from, to) { return none }
      if attempt.film.last_bottle.drops.is_empty() { :clatter } else { :thud }
    }
    (_, :flying(_)) => :whoosh
    (:flying(_), _) => if attempt.outcome is :climbed(_, _) { :fanfare } else { :sigh }
    else => none
  }
}

fn has_impact(readings: [Reading], from: F64, to: F64) -> Bool {
  for tick in from.to_int_clamped(low: shortest_hop)..to.to_int_clamped(high: readings.size) {
    hop = readings[tick - shortest_hop..tick]
    if readings[tick].is_touching and not hop.any(reading => reading.is_touching) { return true }
  }

  false
}
