// The horse-head fiddle, which plays a note for each stroke and a tune for a finished line. If
// the sound fails, the fiddle is silent, and nothing else is affected.
import browser
import storage
import ./web_audio { Amplifier, Oscillator }

// A pentatonic scale that rises from the fiddle's low F, in hertz.
const scale: List<F64> = [174.6, 196.0, 233.1, 261.6, 293.7, 349.2, 392.0, 466.2]

type Note { degree: Int, seconds: F64 }

const lullaby: List<Note> = [
  Note { degree: 3, seconds: 0.45 },
  Note { degree: 5, seconds: 0.8 },
  Note { degree: 6, seconds: 0.25 },
  Note { degree: 7, seconds: 0.7 },
  Note { degree: 6, seconds: 0.25 },
  Note { degree: 5, seconds: 0.45 },
  Note { degree: 4, seconds: 0.3 },
  Note { degree: 3, seconds: 0.3 },
  Note { degree: 2, seconds: 1.3 },
]

const loudness = 0.09
const fade_seconds = 0.25

live sound_setting = storage.slot("sound", true)
pub live is_on = @sound_setting.value

// A browser allows sound only after a click or a key press, so this is made for the first note.
var audio: AudioContext? = none

// What's playing goes through this, so that it can be hushed.
var phrase: Amplifier? = none

pub fn toggle() {
  @sound_setting.set(not @is_on)
  hush() catch _ { return }
}

// The warmer the mother feels, the higher the note.
pub fn play(warmth: F64) {
  if not @is_on { return }
  degree = (warmth * F64(scale.size)).to_int_clamped(0, scale.size - 1)
  notes: List<Note> = if warmth >= 1.0 { lullaby } else { [Note { degree, seconds: 0.6 }] }
  perform(notes) catch _ { return }
}

fn hush() {
  if @phrase.take() is some(playing) and @audio is some(context) {
    web_audio.fade_out(playing.gain, web_audio.now(context), 0.05)
  }
}

fn perform(notes: [Note]) {
  if @audio is none and window.supports("AudioContext") { @audio = web_audio.new_context() }
  context = @audio else return
  hush()
  volume = Amplifier(context, gain: loudness)
  body = web_audio.low_pass(context, hertz: 1400.0, q: 3.0)
  web_audio.connect(body, volume.node)

  var start = web_audio.now(context)
  for note in notes {
    bow_string(context, body, note, start)
    start += note.seconds
  }

  // This comes last, so that a phrase that fails partway is never heard.
  web_audio.connect(volume.node, web_audio.speakers(context))
  @phrase = volume
}

// The note slides up to its pitch as it swells, and wavers as it's held.
fn bow_string(context: AudioContext, body: AudioNode, note: Note, start: F64) {
  (pitch, end) = (scale[note.degree], start + note.seconds + fade_seconds)
  tone = Oscillator(context, :sawtooth, hertz: pitch)
  web_audio.set(tone.frequency, pitch * 0.94, start)
  web_audio.ramp(tone.frequency, pitch, start + 0.1)

  waver = Oscillator(context, :sine, hertz: 5.5)
  cents = Amplifier(context, gain: 14.0)
  web_audio.connect(waver.node, cents.node)
  web_audio.modulate(tone.detune, cents.node)

  swell = Amplifier(context, gain: 0.0)
  web_audio.set(swell.gain, 0.0, start)
  web_audio.ramp(swell.gain, 1.0, start + 0.12)
  web_audio.ramp(swell.gain, 0.7, start + note.seconds)
  web_audio.ramp(swell.gain, 0.0, end)
  web_audio.connect(tone.node, swell.node)
  web_audio.connect(swell.node, body)
  for source in [tone, waver] { source.run(start, end) }
}
