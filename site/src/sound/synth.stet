// The instruments, built from oscillators and noise. Times are in seconds here, on Web Audio's
// clock.
import browser
import random
import ../music/arrangement { Note, Tone }
import ../rules/step { Foot }

const silence = 0.0001

pub type Synth { context: BaseAudioContext, mix: GainNode, noise: AudioBuffer }

// Everything passes through the echo of a courtyard, and then a limiter.
pub fn Synth.new(context: BaseAudioContext) -> Synth {
  mix = GainNode(context, gain: 0.6)
  limiter = new_limiter(context)
  echo = ConvolverNode(context, buffer: noise_buffer(context, 1.3, fade: 5.5))
  mix.connect(limiter).connect(context.destination)
  mix.connect(echo).connect(GainNode(context, gain: 0.3)).connect(limiter)
  Synth { context, mix, noise: noise_buffer(context, 2.0, fade: 0.0) }
}

// A browser's limiter starts out as if it had just heard a bang, and the audio clock often starts
// with the first stomp. So until it has come to its senses, it's slow to turn the sound down, and
// quick to turn it up again.
fn new_limiter(context: BaseAudioContext) -> DynamicsCompressorNode {
  limiter = DynamicsCompressorNode(context, threshold: -9, knee: 6, ratio: 12)
  limiter.attack.set_value_at_time(0.15, 0).set_value_at_time(0.002, 0.01)
  limiter.release.set_value_at_time(0.03, 0).set_value_at_time(0.25, 0.06)
  limiter
}

fn noise_buffer(context: BaseAudioContext, seconds: F64, fade: F64) -> AudioBuffer {
  rate = context.sample_rate
  size = (seconds * rate).to_int_clamped(1, 1_000_000)
  buffer = context.create_buffer(2, size, rate)
  var rng = random.new(7)
  for channel in 0..2 {
    var samples = List<F32>()
    for i in 0..size {
      samples.push(F32((2.0 * rng.float() - 1.0) * (-fade * F64(i) / rate).exp()))
    }

    buffer.copy_to_channel(samples, channel)
  }

  buffer
}

// The same instruments with their own way into the mix, so that what they play can be called off.
pub fn Synth.branch(self) -> Synth {
  mix = GainNode(@context)
  mix.connect(@mix)
  Synth { ..self, mix }
}

pub fn Synth.cut_off(self) { @mix.disconnect() }

// A stomp is a thud on the boards, a squelch, and a few grapes bursting. No two are quite alike.
pub fn Synth.stomp(self, foot: Foot, at: F64) {
  (thud, squelch, length, level, side) = match foot {
    :heavy => (150.0, 1100.0, 0.26, 0.9, -0.15)
    :light => (290.0, 2400.0, 0.14, 0.45, 0.15)
  }

  boards = @struck(level, at, length, side)
  pulp = BiquadFilterNode(@context, type: :bandpass, q: 2.5)
  sweep(pulp.frequency, squelch * (0.85 + 0.3 * chance()), squelch / 4.0, at, length)
  pulp.connect(@struck(2.2 * level, at, length, side))

  // A visit's first sound can set the audio clock going, and whatever is built after that loses its
  // start. So the thud and the squelch start together, once their ways into the mix are ready.
  @glide(:sine, thud, thud / 3.0, at, length).connect(boards)
  @hiss(at, length).connect(pulp)

  for _ in 0..3 {
    (pop, pitch) = (at + 0.02 + 0.4 * length * chance(), squelch * (0.3 + 0.3 * chance()))
    @glide(:sine, pitch, 2.0 * pitch, pop, 0.04).connect(@struck(0.12 * level, pop, 0.04, side))
  }
}

pub fn Synth.play(self, note: Note, at: F64) {
  length = note.length / 1000.0
  match note.voice {
    :bass => @bass(note, at, length)
    :skin => @skin(note, at, length)
    :jingles => @jingles(note, at, length)
    :fiddle => @fiddle(note, at, length)
  }
}

// The sound of a chord that's being held. It always has an end, which can be moved until it has
// come.
pub type Drone { fader: GainNode, sources: List<AudioScheduledSourceNode>, pub readonly end: F64 }

// The strings are bowed without vibrato and the jingles are rolled, so that nothing pulses.
pub fn Synth.hold(self, chord: [Tone], at: F64, end: F64) -> Drone {
  (swell, fader) = (GainNode(@context, gain: 0), GainNode(@context))
  swell.gain.set_target_at_time(1, at, 0.07)
  swell.connect(fader).connect(@mix)

  var sources = List<AudioScheduledSourceNode>()
  for tone in chord {
    (level, side) = match tone.player {
      :bassist => (0.055, -0.3)
      :drummer => (0.06, 0.25)
      :fiddler => (0.035, 0.4)
    }

    out = GainNode(@context, gain: level)
    out.connect(StereoPannerNode(@context, pan: side)).connect(swell)
    source = @endless(tone, out)
    source.start(at)
    sources.push(source)
  }

  var drone = Drone { fader, sources, end }
  drone.move_end(end)
  drone
}

fn Synth.endless(self, tone: Tone, out: AudioNode) -> AudioScheduledSourceNode {
  if tone.player == :drummer {
    rattle = AudioBufferSourceNode(@context, buffer: @noise, loop_value: true)
    @ring_jingles(rattle, out)
    return rattle
  }

  string = OscillatorNode(@context, type: :sawtooth, frequency: hertz(F64(tone.pitch)))
  if tone.player == :fiddler {
    @fiddle_body(string).connect(out)
  } else {
    string.connect(BiquadFilterNode(@context, type: :lowpass, frequency: 700)).connect(out)
  }

  string
}

pub fn Drone.move_end(edit self, end: F64) {
  @fader.gain.cancel_scheduled_values(@end).set_target_at_time(0, end, 0.05)
  for source in @sources { source.stop(end + 0.4) }
  @end = end
}

// A plucked string loses its brightness first. The sawtooth lets a small speaker carry it.
fn Synth.bass(self, note: Note, at: F64, length: F64) {
  ring = length + 0.2
  body = BiquadFilterNode(@context, type: :lowpass, q: 2)
  sweep(body.frequency, 1500.0, 380.0, at, 0.2)
  @string(:triangle, note, at, ring).connect(body)
  @string(:sawtooth, note, at, ring).connect(body)
  body.connect(@struck(0.36 * note.loudness, at, ring, -0.3))
}

fn Synth.skin(self, note: Note, at: F64, length: F64) {
  @glide(:triangle, 330.0, 190.0, at, length)
    .connect(@struck(0.3 * note.loudness, at, length, 0.25))
}

fn Synth.jingles(self, note: Note, at: F64, length: F64) {
  @ring_jingles(@hiss(at, length), @struck(0.75 * note.loudness, at, length, 0.25))
}

// The jingles are noise that rings at a few pitches which have nothing in common.
fn Synth.ring_jingles(self, rattle: AudioNode, out: AudioNode) {
  for pitch in [5300, 7400, 9900] {
    rattle.connect(BiquadFilterNode(@context, type: :bandpass, frequency: pitch, q: 9)).connect(out)
  }
}

// A bowed string is a sawtooth, which the fiddle's body colors. Its vibrato grows on a long note.
fn Synth.fiddle(self, note: Note, at: F64, length: F64) {
  ring = length + 0.2
  string = @string(:sawtooth, note, at, ring)
  string.detune.set_value_at_time(-30, at).linear_ramp_to_value_at_time(0, at + 0.05)
  vibrato = GainNode(@context)
  sweep(vibrato.gain, 3.0, 20.0, at, 0.3)
  @glide(:sine, 5.5, 6.3, at, ring).connect(vibrato).connect(string.detune)

  bow = GainNode(@context, gain: 0)
  bow.gain.set_target_at_time(0.19 * note.loudness, at, 0.015)
  bow.gain.set_target_at_time(0, at + 0.88 * length, 0.03)
  @fiddle_body(string).connect(bow)
  @send(bow, 0.4)
}

fn Synth.fiddle_body(self, string: AudioNode) -> AudioNode {
  string
    .connect(BiquadFilterNode(@context, type: :peaking, frequency: 480, q: 2, gain: 5))
    .connect(BiquadFilterNode(@context, type: :peaking, frequency: 1500, q: 2, gain: -6))
    .connect(BiquadFilterNode(@context, type: :peaking, frequency: 2700, q: 2, gain: 5))
    .connect(BiquadFilterNode(@context, type: :lowpass, frequency: 4300))
}

fn Synth.string(self, shape: OscillatorType, note: Note, at: F64, length: F64) -> OscillatorNode {
  @glide(shape, hertz(F64(note.pitch)), hertz(F64(note.pitch) - note.sag), at, length)
}

fn Synth.glide(
  self,
  shape: OscillatorType,
  from: F64,
  to: F64,
  at: F64,
  length: F64,
) -> OscillatorNode {
  tone = OscillatorNode(@context, type: shape, frequency: from)
  sweep(tone.frequency, from, to, at, length)
  tone.start(at)
  tone.stop(at + length)
  tone
}

fn Synth.hiss(self, at: F64, length: F64) -> AudioBufferSourceNode {
  source = AudioBufferSourceNode(@context, buffer: @noise)
  source.start(at, chance(), length)
  source
}

// Returns a way into the mix that opens at once, and then dies away.
fn Synth.struck(self, level: F64, at: F64, length: F64, side: F64) -> GainNode {
  volume = GainNode(@context, gain: 0)
  volume.gain.set_value_at_time(0, at).linear_ramp_to_value_at_time(level, at + 0.003)
  volume.gain.exponential_ramp_to_value_at_time(0.03 * level, at + 0.9 * length)
  volume.gain.exponential_ramp_to_value_at_time(silence, at + length)
  @send(volume, side)
  volume
}

// A side runs from -1 on the left to 1 on the right.
fn Synth.send(self, node: AudioNode, side: F64) {
  node.connect(StereoPannerNode(@context, pan: side)).connect(@mix)
}

fn sweep(setting: AudioParam, from: F64, to: F64, at: F64, length: F64) {
  setting.set_value_at_time(from, at).exponential_ramp_to_value_at_time(to, at + length)
}

fn chance() -> F64 { F64(Random.below(1000)) / 1000.0 }

fn hertz(pitch: F64) -> F64 { 440.0 * ((pitch - 69.0) / 12.0).exp2() }

expect hertz(57.0) == 220.0
