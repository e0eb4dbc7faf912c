// Every sound is a few sliding notes, so the page loads no recordings.
import browser
import ./cues { Cue }
import ./slots

// Tests listen here, since they can't hear the browser.
pub port Speaker {
  play(cue: Cue)

  // Cuts off whatever is still playing.
  stop()
}

pub data BrowserSpeaker {}

pub BrowserSpeaker is Speaker {
  fn play(self, cue: Cue) { play_notes(cue) }
  fn stop(self) { stop_notes() }
}

pub fn play(cue: Cue) {
  proved require slots.has_sound

  Speaker.play(cue)
}

// This follows the setting and not its button, since another tab can mute this one.
task fall_silent {
  run while not slots.has_sound

  Speaker.stop()
}

// A browser allows sound only after a click or a key press, so this is made for the first note.
var audio: AudioContext? = none

// Notes reach the speakers by way of this, so unplugging it silences them all.
var outlet: GainNode? = none

// A note slides between two pitches, in hertz.
data Note { from: F64, to: F64, seconds: F64, volume: F64 = 0.12 }

fn notes(cue: Cue) -> List<Note> {
  match cue {
    :glug => [220.0, 260.0, 240.0, 300.0].map(from => Note { from, to: from * 2.2, seconds: 0.1 })
    :whoosh => [Note { from: 160.0, to: 520.0, seconds: 0.7, volume: 0.07 }]
    :thud => [Note { from: 170.0, to: 50.0, seconds: 0.25, volume: 0.4 }]
    :clatter => [Note { from: 720.0, to: 420.0, seconds: 0.08, volume: 0.2 }]
    :fanfare => [523.3, 659.3, 784.0, 1046.5].map(from => Note { from, to: from, seconds: 0.6 })
    :sigh => [Note { from: 250.0, to: 180.0, seconds: 0.4, volume: 0.08 }]
  }
}

fn play_notes(cue: Cue) {
  if @audio is none and window.supports("AudioContext") { @audio = AudioContext() }
  context = @audio else return
  if context.state != :running { resume(context) }
  output = @outlet else GainNode(context)
  output.connect(context.destination)
  @outlet = output
  for i, note in notes(cue) {
    play_note(context, output, note, context.current_time + 0.11 * F64(i))
  }
}

// A browser may suspend the audio at any time. If it won't yet resume, it refuses or never answers,
// and the next sound asks again.
action resume(context: AudioContext) {
  restart if running

  await context.resume() catch _ { return }
}

fn stop_notes() {
  if @outlet is some(outlet) { outlet.disconnect() }
  @outlet = none
}

fn play_note(context: AudioContext, output: GainNode, note: Note, start: F64) {
  end = start + note.seconds
  tone = OscillatorNode(context, type: :triangle)
  tone.frequency.set_value_at_time(note.from, start)
  tone.frequency.exponential_ramp_to_value_at_time(note.to, end)

  volume = GainNode(context)
  volume.gain.set_value_at_time(note.volume, start)
  volume.gain.exponential_ramp_to_value_at_time(0.001, end)

  tone.connect(volume)
  volume.connect(output)
  tone.start(start)
  tone.stop(end)
}
