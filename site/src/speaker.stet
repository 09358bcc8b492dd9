// Makes the sounds with Web Audio, from a few fading sine waves and a burst of noise each.
import browser
import random
import ./cues { Sound }

// Times are in milliseconds, on the clock of `Window.next_frame`.
pub port Speaker {
  // A browser allows sound only after a click or a key press, so call this from a handler.
  wake()
  play(sound: Sound, time: F64)

  // Silences what is ringing, and what was sent ahead and hasn't begun.
  hush()
}

// The drum is tuned to D, as a mridangam is tuned to the singer.
const pitch = 293.66

// A fading wave. Its pitch is a multiple of the drum's, and its length is in seconds.
data Partial { ratio: F64, level: F64, length: F64, attack: F64 = 0.002 }

// A burst of noise around a frequency.
data Burst { hertz: F64, level: F64, length: F64 }

fn partial(ratio: F64, level: F64, length: F64) -> Partial { Partial { ratio, level, length } }

fn partials_of(sound: Sound) -> List<Partial> {
  match sound {
    :drum(:bass) => [partial(0.25, 0.6, 0.55), partial(0.5, 0.35, 0.4), partial(1.0, 0.12, 0.2)]
    :drum(:ringing) => [partial(1.0, 0.36, 0.5), partial(2.0, 0.14, 0.3), partial(3.0, 0.06, 0.2)]
    :drum(:rim) => [partial(2.0, 0.22, 0.25), partial(3.0, 0.18, 0.22), partial(4.0, 0.08, 0.15)]
    :drum(:slap) => [partial(1.07, 0.4, 0.11), partial(2.3, 0.16, 0.06)]
    :drum(:tap) => [partial(0.75, 0.36, 0.09), partial(1.6, 0.1, 0.05)]
    :hand(:clap) => [partial(9.0, 0.07, 0.35), partial(13.4, 0.04, 0.25)]
    :hand(:wave) => [partial(6.0, 0.06, 0.12)]
    :hand(_) => [partial(9.0, 0.05, 0.05)]
    :bell => [
      partial(0.25, 0.4, 0.9), partial(2.0, 0.2, 2.5), partial(5.4, 0.09, 1.6),
      partial(8.2, 0.05, 1.0),
    ]
    :melody(semitones) => {
      ratio = 2.0.pow(1.0 + F64(semitones) / 12.0)
      [Partial { ratio, level: 0.14, length: 1.1, attack: 0.03 }, partial(2.0 * ratio, 0.03, 0.5)]
    }
  }
}

fn burst_of(sound: Sound) -> Burst? {
  match sound {
    :drum(:slap) => Burst { hertz: 2200.0, level: 0.5, length: 0.05 }
    :drum(_) => Burst { hertz: 1200.0, level: 0.25, length: 0.03 }
    :hand(:clap) => Burst { hertz: 1500.0, level: 0.45, length: 0.11 }
    :hand(:wave) => Burst { hertz: 800.0, level: 0.3, length: 0.09 }
    else => none
  }
}

data Rig { context: AudioContext, noise: AudioBuffer, output: GainNode }

var rig: Rig? = none

// How far the audio clock is ahead of the page's, in seconds.
var clock_offset = 0.0

pub data WebAudio {}

pub WebAudio is Speaker {
  fn wake(self) { start_audio() }
  fn play(self, sound: Sound, time: F64) { schedule(sound, time) }
  fn hush(self) { replace_output() }
}

action start_audio() {
  overlap if running

  if @rig is none and window.supports("AudioContext") {
    context = AudioContext()
    @rig = Rig { context, noise: noise_for(context), output: output_for(context) }
  }

  // If the browser refuses, the lesson still plays, in silence.
  if @rig is some(rig) {
    await rig.context.resume() catch _ {}
  }
}

fn noise_for(context: AudioContext) -> AudioBuffer {
  var source = random.new(1)
  samples = List.filled_by(8192, _ => F32(2.0 * source.float() - 1.0))
  buffer = AudioBuffer(length: samples.size, sample_rate: context.sample_rate)
  buffer.copy_to_channel(Float32Array(samples), 0)
  buffer
}

// The gain leaves room for a stroke, a clap and the bell to sound at once without clipping.
fn output_for(context: AudioContext) -> GainNode {
  output = GainNode(context, gain: 0.55)
  output.connect(context.destination)
  output
}

fn replace_output() {
  if edit @rig is some(rig) {
    rig.output.gain.set_target_at_time(0, rig.context.current_time, 0.01)
    rig.output = output_for(rig.context)
  }
}

// The audio clock moves in steps, so following it at each note would make the rhythm uneven. The
// offset is only corrected when it's far out, and a short delay covers the difference.
fn audio_time(context: AudioContext, time: F64) -> F64 {
  offset = context.current_time - window.performance.now() / 1000.0
  if (offset - @clock_offset).abs() > 0.03 { @clock_offset = offset }
  max(context.current_time, time / 1000.0 + @clock_offset + 0.04)
}

fn schedule(sound: Sound, time: F64) {
  Rig { context, noise, output } = @rig else return
  start = audio_time(context, time)
  for wave in partials_of(sound) {
    tone = OscillatorNode(context, frequency: pitch * wave.ratio)
    tone.connect(envelope(output, start, wave.level, wave.attack, wave.length))
    tone.start(start)
    tone.stop(start + wave.length)
  }

  if burst_of(sound) is some(burst) {
    source = AudioBufferSourceNode(context, buffer: noise)
    filter = BiquadFilterNode(context, type: :bandpass, frequency: burst.hertz)
    source.connect(filter)
    filter.connect(envelope(output, start, burst.level, 0.001, burst.length))
    source.start(start)
    source.stop(start + burst.length)
  }
}

fn envelope(output: GainNode, start: F64, level: F64, attack: F64, length: F64) -> GainNode {
  volume = GainNode(output.context, gain: 0)
  volume.gain.set_value_at_time(0, start)
  volume.gain.linear_ramp_to_value_at_time(level, start + attack)
  volume.gain.exponential_ramp_to_value_at_time(0.001, start + length)
  volume.connect(output)
  volume
}
