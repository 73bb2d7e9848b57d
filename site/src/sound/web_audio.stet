// Plays the synthesized samples through the browser.
import browser
import ../rules/player { chord_length, note_length }
import ../rules/voices { Voice }
import ./noises
import ./score { Sound, Strike }
import ./speaker { Levels, Speaker }

// If the clocks are further apart than this many seconds, one of them has stalled.
const largest_jitter = 0.04

// No new sound is begun once a frame has spent this long on making them.
const longest_preparation = 25ms

// `struck_at` is on the player's clock.
data PlayedNote { voice: Voice, struck_at: F64, source: AudioBufferSourceNode, level: GainNode }

type Mixer {
  context: AudioContext,
  band: GainNode,
  damper: GainNode,
  volume: GainNode,
  wind: GainNode,
  howl: BiquadFilterNode,
  buffers: Map<Sound, AudioBuffer> = Map(),
  // These may still be heard, and so may have to be erased.
  notes: List<PlayedNote> = [],
  // What to add to a time on the player's clock, to get when a sound has to start on the browser's.
  clock_offset: F64 = 0.0,
}

var mixer: Mixer? = none

pub data WebAudio {}

pub WebAudio is Speaker {
  fn switch_on(self) { start() }

  fn keep_time(self, now: F64, levels: Levels) -> F64? {
    if edit web_audio.mixer is some(it) { it.keep_time(now, levels) } else { none }
  }

  fn prepare(self, sounds: [Sound]) -> Bool {
    if edit web_audio.mixer is some(it) { it.prepare(sounds) } else { true }
  }

  fn play(self, strike: Strike) {
    if edit web_audio.mixer is some(it) { it.play(strike) }
  }

  fn damp_notes(self, at: F64) {
    if edit web_audio.mixer is some(it) { it.damp_notes(at) }
  }

  fn erase(self, voice: Voice, struck_at: F64, at: F64) {
    if edit web_audio.mixer is some(it) { it.erase(voice, struck_at, at) }
  }
}

action start() {
  overlap if running

  if @mixer is none and window.supports("AudioContext") { @mixer = Mixer(AudioContext()) }
  context = @mixer?.context else return

  // If the browser refuses, the piece goes on in silence, and the next press tries again.
  await context.resume() catch _ {}
}

fn Mixer.new(context: AudioContext) -> Mixer {
  rate = context.sample_rate
  volume = GainNode(context, gain: 0)
  limiter = DynamicsCompressorNode(context, threshold: -10, knee: 8, ratio: 12, release: 0.15)
  limiter.connect(volume).connect(context.destination)

  band = GainNode(context)
  chapel = buffer_of(context, [noises.echo(1, rate), noises.echo(2, rate)])
  band.connect(limiter)
  band
    .connect(ConvolverNode(context, buffer: chapel))
    .connect(GainNode(context, gain: 0.3))
    .connect(limiter)

  hiss = buffer_of(context, [noises.hiss(3.0, rate)])
  air = AudioBufferSourceNode(context, buffer: hiss, loop_value: true)
  howl = BiquadFilterNode(context, type: :bandpass, q: 3)
  wind = GainNode(context, gain: 0)
  air.connect(howl).connect(wind).connect(limiter)
  air.start()
  Mixer { context, damper: damper_into(band), band, volume, wind, howl }
}

fn Mixer.set_levels(self, levels: Levels) {
  now = @context.current_time
  @volume.gain.set_target_at_time(levels.volume * levels.volume, now, 0.01)
  @howl.frequency.set_target_at_time(260.0 + 900.0 * levels.wind, now, 0.1)
  @wind.gain.cancel_scheduled_values(now)
  @wind.gain.set_target_at_time(0.7 * levels.wind, now, 0.1)

  // The wind dies down by itself if no frame comes to keep it up, as when the tab is hidden.
  @wind.gain.set_target_at_time(0, now + 0.3, 0.1)
}

fn Mixer.keep_time(edit self, now: F64, levels: Levels) -> F64? {
  if @context.state != :running { return none }
  @set_levels(levels)
  output_latency = if @context.supports("outputLatency") { @context.output_latency } else { 0.0 }
  delay = @context.base_latency + output_latency

  // The browser's clock moves in steps, so small errors are smoothed to keep the beat even.
  error = @context.current_time - delay - now - @clock_offset
  @clock_offset += if error.abs() > largest_jitter { error } else { error * 0.02 }

  // If the browser's clock has stood still, as in a phone call, the notes that it held have already
  // been shown.
  if error < -note_length { @damp_notes(now) }
  @notes.retain(note => now < note.struck_at + chord_length)
  delay
}

fn Mixer.prepare(edit self, sounds: [Sound]) -> Bool {
  began = Clock.monotonic()
  for sound in sounds {
    if @buffers.has(sound) { continue }
    if Clock.monotonic() - began > longest_preparation { return false }
    @buffers[sound] = buffer_of(@context, [sound.render(@context.sample_rate)])
  }

  true
}

fn Mixer.play(edit self, strike: Strike) {
  buffer = @buffers.get(strike.sound) else panic("a sound is prepared before it's played")
  source = AudioBufferSourceNode(@context, buffer: buffer)
  level = GainNode(@context, gain: strike.gain)
  missed = max(strike.silent_until - strike.at, 0.0)
  start = max(strike.at + missed + @clock_offset, 0.0)
  if missed > 0.0 { source.connect(@fade_in(start)).connect(level) } else { source.connect(level) }
  level
    .connect(StereoPannerNode(@context, pan: strike.pan))
    .connect(if strike.sound is :tone(_, _) | :organ(_) { @damper } else { @band })
  source.start(start, missed)
  if strike.voice is some(voice) {
    @notes.push(PlayedNote { voice, struck_at: strike.at, source, level })
  }
}

fn Mixer.erase(self, voice: Voice, struck_at: F64, at: F64) {
  for note in @notes {
    if note.voice != voice or note.struck_at != struck_at { continue }
    if at <= struck_at { note.source.stop() } else { @fade(note.level, at) }
  }
}

// A sound that began partway through would click without this. `start` is on the browser's clock.
fn Mixer.fade_in(self, start: F64) -> GainNode {
  node = GainNode(@context, gain: 0)
  node.gain.set_target_at_time(1, start, 0.01)
  node
}

fn Mixer.fade(self, node: GainNode, at: F64) {
  node.gain.set_target_at_time(0, max(at + @clock_offset, 0.0), 0.015)
}

// Later notes go through a fresh damper, so the old one never has to open again.
fn Mixer.damp_notes(edit self, at: F64) {
  @fade(@damper, at)
  @damper = damper_into(@band)
}

fn damper_into(band: GainNode) -> GainNode {
  damper = GainNode(band.context)
  damper.connect(band)
  damper
}

fn buffer_of(context: AudioContext, channels: [List<F32>]) -> AudioBuffer {
  buffer = context.create_buffer(channels.size, channels[0].size, context.sample_rate)
  for channel, samples in channels { buffer.copy_to_channel(samples, channel) }
  buffer
}
