// The horse-head fiddle, which plays a note for each stroke and a tune for a finished line.
import browser
import storage

// A pentatonic scale that rises from the fiddle's low F, in hertz.
const scale: List<F64> = [174.6, 196.0, 233.1, 261.6, 293.7, 349.2, 392.0, 466.2]

type Note { degree: Int, seconds: F64 }

const lullaby: List<Note> = [
  Note { degree: 3, seconds: 0.45 },
  Note { degree: 5, seconds: 0.8 },
  Note { degree: 6, seconds: 0.25 },
  Note { degree: 7, seconds: 0.7 },
  Note { degree: 6, seconds: 0.25 },
  Note { degree: 5, seconds: 0.45 },
  Note { degree: 4, seconds: 0.3 },
  Note { degree: 3, seconds: 0.3 },
  Note { degree: 2, seconds: 1.3 },
]

const loudness = 0.09
const fade_seconds = 0.25

live sound_setting = storage.slot("sound", true)
pub live is_on = @sound_setting.value

// A browser allows sound only after a click or a key press, so this is made for the first note.
var audio: AudioContext? = none

// What's playing goes through this, so that it can be hushed.
var phrase: GainNode? = none

pub fn toggle() {
  @sound_setting.set(not @is_on)
  hush()
}

// The warmer the mother feels, the higher the note.
pub fn play(warmth: F64) {
  if not @is_on { return }
  degree = (warmth * F64(scale.size)).to_int_clamped(0, scale.size - 1)
  if warmth >= 1.0 { perform(lullaby) } else { perform([Note { degree, seconds: 0.6 }]) }
}

fn hush() {
  if @phrase is some(playing) and @audio is some(context) {
    playing.gain.set_target_at_time(0.0, context.current_time, 0.05)
  }
}

fn perform(notes: [Note]) {
  if @audio is none and window.supports("AudioContext") { @audio = AudioContext() }
  context = @audio else return
  hush()
  volume = GainNode(context, gain: loudness)
  body = BiquadFilterNode(context, type: :lowpass, frequency: 1400.0, q: 3.0)
  body.connect(volume)
  volume.connect(context.destination)
  @phrase = volume

  var start = context.current_time
  for note in notes {
    bow_string(context, body, note, start)
    start += note.seconds
  }
}

// The note slides up to its pitch as it swells, and wavers as it's held.
fn bow_string(context: AudioContext, body: AudioNode, note: Note, start: F64) {
  (pitch, end) = (scale[note.degree], start + note.seconds + fade_seconds)
  tone = OscillatorNode(context, type: :sawtooth)
  tone.frequency.set_value_at_time(pitch * 0.94, start)
  tone.frequency.linear_ramp_to_value_at_time(pitch, start + 0.1)

  waver = OscillatorNode(context, frequency: 5.5)
  cents = GainNode(context, gain: 14.0)
  waver.connect(cents)
  cents.connect(tone.detune)

  swell = GainNode(context, gain: 0.0)
  swell.gain.set_value_at_time(0.0, start)
  swell.gain.linear_ramp_to_value_at_time(1.0, start + 0.12)
  swell.gain.linear_ramp_to_value_at_time(0.7, start + note.seconds)
  swell.gain.linear_ramp_to_value_at_time(0.0, end)
  tone.connect(swell)
  swell.connect(body)
  for source in [tone, waver] {
    source.start(start)
    source.stop(end)
  }
}
