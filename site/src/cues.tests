import ./climb { Climb }
import ./game { Input }

fn heard(inputs: [Input]) -> List<Cue> {
  var game = Game(Climb()), cues = List<Cue>()
  for frame in 0..600 {
    (phase, sips) = (game.phase, game.climb.sips)
    if inputs.get(frame) is some(input) { game.handle(input) } else { game.advance(1.0 / 60.0) }
    if cue(phase, sips, game) is some(next) { cues.push(next) }
  }

  cues
}

test "each event is heard once" {
  expect heard([:sip, :sip]) == [:glug]
  expect heard([:set_flick(62), :throw]) == [:whoosh, :thud, :fanfare]
  expect heard([:set_flick(20), :throw]).last() == :sigh
  expect heard([:wind_up(:space), :stop_wind_up_or_replay]).is_empty()
}
