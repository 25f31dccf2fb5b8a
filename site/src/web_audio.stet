// The browser's sound. A call that throws would panic, and undo the stroke that it was made for. So
// each call here, even to read a property, has its own `catch`, which makes that a failure instead.
import browser

pub data Amplifier { node: GainNode, gain: AudioParam }
pub data Oscillator { node: OscillatorNode, frequency: AudioParam, detune: AudioParam }

pub fn new_context() -> AudioContext {
  AudioContext() catch e { fail e }
}

pub fn now(context: AudioContext) -> F64 {
  context.current_time catch e { fail e }
}

pub fn speakers(context: AudioContext) -> AudioDestinationNode {
  context.destination catch e { fail e }
}

pub fn Amplifier.new(context: AudioContext, gain: F64) -> Amplifier {
  node = GainNode(context, gain: gain) catch e { fail e }
  Amplifier { node, gain: node.gain catch e { fail e } }
}

pub fn Oscillator.new(context: AudioContext, wave: OscillatorType, hertz: F64) -> Oscillator {
  node = OscillatorNode(context, type: wave, frequency: hertz) catch e { fail e }
  frequency = node.frequency catch e { fail e }
  detune = node.detune catch e { fail e }
  Oscillator { node, frequency, detune }
}

pub fn Oscillator.run(self, start: F64, end: F64) {
  @node.start(start) catch e { fail e }
  @node.stop(end) catch e { fail e }
}

pub fn low_pass(context: AudioContext, hertz: F64, q: F64) -> BiquadFilterNode {
  BiquadFilterNode(context, type: :lowpass, frequency: hertz, q: q) catch e { fail e }
}

pub fn connect(from: AudioNode, to: AudioNode) {
  from.connect(to) catch e { fail e }
}

// The browser returns no node from this kind of `connect`, which Stet reports as a failure though
// it has worked. So this never fails, and at worst leaves the param steady.
pub fn modulate(param: AudioParam, source: AudioNode) {
  source.connect(param) catch _ { return }
}

pub fn set(param: AudioParam, value: F64, time: F64) {
  param.set_value_at_time(value, time) catch e { fail e }
}

pub fn ramp(param: AudioParam, value: F64, end: F64) {
  param.linear_ramp_to_value_at_time(value, end) catch e { fail e }
}

pub fn fade_out(param: AudioParam, start: F64, time_constant: F64) {
  param.set_target_at_time(0.0, start, time_constant) catch e { fail e }
}
