// The hall's noises, which are all synthesized.
import browser
import ./preferences
import ./rules/nations { Nation }

// Tests listen here, in place of the browser. Pitches are in hertz, and times are in seconds.
pub port Speaker {
  yawn(pitch: F64, seconds: F64)
  strike(pitches: [F64], after: F64, ring: F64)
}

pub data WebAudio {}

pub WebAudio is Speaker {
  fn yawn(self, pitch: F64, seconds: F64) { synthesize_yawn(pitch, seconds) }
  fn strike(self, pitches: [F64], after: F64, ring: F64) { synthesize_notes(pitches, after, ring) }
}

// A browser allows sound only after a click or a key press, so this is made for the first noise.
var audio: AudioContext? = none

fn audio_context() -> AudioContext? {
  if @audio is none and window.supports("AudioContext") { @audio = AudioContext() }
  @audio
}

pub fn clerk_yawns() { yawn(300.0, 1.1) }

// Slower delegates have deeper voices.
pub fn delegate_yawns(nation: Nation) {
  pitch = 310 - 36 * nation.delay + 3 * Int(nation)
  yawn(F64(pitch), 0.7 + 0.22 * F64(nation.stretch))
}

fn yawn(pitch: F64, seconds: F64) {
  if not preferences.is_muted { Speaker.yawn(pitch, seconds) }
}

fn strike(pitches: [F64], after: F64, ring: F64) {
  if not preferences.is_muted { Speaker.strike(pitches, after, ring) }
}

// The voice rises and then sags, while a filter opens and closes like a mouth.
fn synthesize_yawn(pitch: F64, seconds: F64) {
  context = audio_context() else return
  start = context.current_time
  (peak, end) = (start + seconds * 0.3, start + seconds)

  voice = OscillatorNode(context, type: :sawtooth)
  mouth = BiquadFilterNode(context, type: :lowpass, q: 7.0)
  volume = GainNode(context)
  sweep(voice.frequency, [(start, pitch), (peak, pitch * 1.4), (end, pitch * 0.6)])
  sweep(mouth.frequency, [(start, 400.0), (peak, 1150.0), (end, 280.0)])
  sweep(volume.gain, [(start, 0.003), (peak, 0.045), (end, 0.001)])
  voice.connect(mouth)
  mouth.connect(volume)
  volume.connect(context.destination)
  voice.start(start)
  voice.stop(end)
}

fn sweep(setting: AudioParam, points: [(F64, F64)]) {
  for at, (time, level) in points {
    if at == 0 {
      setting.set_value_at_time(level, time)
    } else {
      setting.exponential_ramp_to_value_at_time(level, time)
    }
  }
}

pub fn gavel() { strike([190.0, 170.0], after: 0.05, ring: 0.09) }

pub fn fanfare(is_useful: Bool) {
  tune = if is_useful { [523.0, 659.0, 784.0] } else { [311.0, 294.0, 247.0] }
  strike(tune, after: 0.4, ring: 0.5)
}

// Plays the notes one after another.
fn synthesize_notes(pitches: [F64], after: F64, ring: F64) {
  context = audio_context() else return
  for at, pitch in pitches {
    start = context.current_time + after + 0.15 * F64(at)
    tone = OscillatorNode(context, frequency: pitch, type: :triangle)
    volume = GainNode(context)
    sweep(volume.gain, [(start, 0.18), (start + ring, 0.001)])
    tone.connect(volume)
    volume.connect(context.destination)
    tone.start(start)
    tone.stop(start + ring)
  }
}
