// Makes the sound with Web Audio. A tube is a few fading sine waves, and the wind is filtered
// noise.
import browser
import random
import ../rules/tubes { Partial }
import ./speaker { Speaker, Tone }

// In a gale the oldest tones are dropped, by when they're too faint to be missed.
const most_voices = 28
const highest_hertz = 15_000.0

// No real tube is quite round, so its note is two pitches this far apart, which beat slowly.
const beat_hertz = 1.3

// A browser allows sound only after a click or a key press, so the mixer isn't made until then.
var mixer: Mixer? = none

pub data Synthesizer {}

pub Synthesizer is Speaker {
  fn turn_on(self) -> Bool {
    if synthesizer.mixer is none and window.supports("AudioContext") {
      context = AudioContext()
      synthesizer.mixer = Mixer(context)
      watch_for_suspensions(context)
    }

    ready = synthesizer.mixer else return false
    resume(ready.context)
    ready.glide(ready.volume.gain, 0.9)
    true
  }

  fn turn_off(self) {
    if synthesizer.mixer is some(ready) { ready.glide(ready.volume.gain, 0.0) }
  }

  fn is_awake(self) -> Bool { synthesizer.mixer is some(ready) and ready.is_awake() }

  fn play(self, tone: Tone) {
    if edit synthesizer.mixer is some(ready) and ready.is_awake() { ready.play(tone) }
  }

  fn set_wind(self, strength: F64) {
    if synthesizer.mixer is some(ready) and ready.is_awake() { ready.set_wind(strength) }
  }
}

// A phone suspends the sound for a call, and may not bring it back unasked.
action resume(context: AudioContext) {
  restart if running

  await context.resume()
}

// A suspension only pauses what's ringing, which would go on when the sound came back.
action watch_for_suspensions(context: AudioContext) {
  skip if running

  loop {
    _ = await context.next_statechange()
    if edit @mixer is some(ready) and not ready.is_awake() { ready.hush() }
  }
}

// The tubes and the wind go through the volume, a limiter and the gate, in that order.
type Mixer {
  context: AudioContext,
  volume: GainNode,
  gate: GainNode,
  tubes: GainNode,
  wind_volume: GainNode,
  wind_filter: BiquadFilterNode,
  voices: List<Voice> = [],
}

// The nodes that sound one strike.
data Voice { volume: GainNode, waves: List<OscillatorNode> }

fn Mixer.new(context: AudioContext) -> Mixer {
  volume = GainNode(context, gain: 0)
  limiter = DynamicsCompressorNode(context, threshold: -14, knee: 10, ratio: 16, attack: 0.002)
  volume.connect(limiter)
  gate = GainNode(context)
  limiter.connect(gate)
  gate.connect(context.destination)

  tubes = GainNode(context)
  tubes.connect(volume)

  hiss = AudioBufferSourceNode(context, buffer: noise(), loop_value: true)
  wind_filter = BiquadFilterNode(context, type: :lowpass, frequency: 220)
  wind_volume = GainNode(context, gain: 0)
  hiss.connect(wind_filter)
  wind_filter.connect(wind_volume)
  wind_volume.connect(volume)
  hiss.start()
  Mixer { context, volume, gate, tubes, wind_volume, wind_filter }
}

// Its clock stands still while it's suspended, so whatever was started then would pile up.
fn Mixer.is_awake(self) -> Bool { @context.state == :running }

// Cuts off all that's sounding, even the voices that have been dropped and are still fading.
fn Mixer.hush(edit self) {
  @tubes.disconnect()
  @tubes = GainNode(@context)
  @tubes.connect(@volume)
  @voices.clear()

  now = @context.current_time
  @wind_volume.gain.cancel_scheduled_values(now)
  @wind_volume.gain.set_value_at_time(0, now)

  // The limiter still holds the last 6 milliseconds.
  @gate.gain.set_value_at_time(0, now)
  @gate.gain.set_value_at_time(1, now + 0.01)
}

fn noise() -> AudioBuffer {
  var rng = random.new(1)
  samples = List.filled_by(66_150, _ => F32(rng.float() * 2.0 - 1.0))
  buffer = AudioBuffer(length: samples.size, sample_rate: 22_050)
  buffer.copy_to_channel(Float32Array(samples), 0)
  buffer
}

// A sudden change would click.
fn Mixer.glide(self, setting: AudioParam, target: F64) {
  setting.set_target_at_time(target, @context.current_time, 0.06)
}

// The hiss fades unless it's set again soon, or it would drone on in a hidden tab, which has no
// frames.
fn Mixer.set_wind(self, strength: F64) {
  now = @context.current_time
  @wind_volume.gain.cancel_scheduled_values(now)
  @glide(@wind_volume.gain, 0.03 * strength)
  @glide(@wind_filter.frequency, 220.0 + 200.0 * strength)
  @wind_volume.gain.set_target_at_time(0, now + 0.5, 0.2)
}

fn Mixer.play(edit self, tone: Tone) {
  volume = GainNode(@context, gain: 0.16 * tone.loudness)
  panner = StereoPannerNode(@context, pan: tone.pan)
  volume.connect(panner)
  panner.connect(@tubes)

  note = tone.partials[0]
  twin = Partial { ..note, hertz: note.hertz + beat_hertz, level: note.level / 4.0 }
  audible = (tone.partials + [twin]).filter(partial => partial.hertz < highest_hertz)
  waves = audible.map(partial => @start_wave(partial, volume))
  @voices.push(Voice { volume, waves })
  if @voices.size > most_voices { @drop_oldest() }
}

fn Mixer.start_wave(self, partial: Partial, output: GainNode) -> OscillatorNode {
  now = @context.current_time
  envelope = GainNode(@context, gain: 0)
  envelope.gain.set_value_at_time(0, now)
  envelope.gain.linear_ramp_to_value_at_time(partial.level, now + 0.002)
  envelope.gain.exponential_ramp_to_value_at_time(partial.level / 1000.0, now + partial.seconds)
  envelope.connect(output)

  wave = OscillatorNode(@context, frequency: partial.hertz)
  wave.connect(envelope)
  wave.start(now)
  wave.stop(now + partial.seconds)
  wave
}

fn Mixer.drop_oldest(edit self) {
  oldest = @voices.remove(0)
  @glide(oldest.volume.gain, 0.0)
  for wave in oldest.waves { wave.stop(@context.current_time + 0.4) }
}
