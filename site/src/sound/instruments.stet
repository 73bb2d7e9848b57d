// The band. The road is a fairground reed with a glassy edge, the river is a glass harp, and the
// railway is a plucked bass.
import math { pi, tau }
import ../rules/scale { frequency_of }
import ../rules/voices { Voice }
import ./synth { Filter, Partial, Sawtooth }

pub fn tone(voice: Voice, pitch: Int, length: F64, rate: F64) -> List<F32> {
  frequency = frequency_of(F64(pitch))
  (partials, attack) = match voice {
    :road => (reed(frequency), 0.006)
    :river => (glass_harp(frequency), 0.012)
    :railway => (plucked(frequency), 0.002)
  }

  synth.finish(synth.ring(partials, length, rate), rate, attack, length * 0.45)
}

fn reed(frequency: F64) -> List<Partial> {
  var partials = harmonics(frequency).map(n => Partial {
    frequency: frequency * F64(n),
    level: (if n % 2 == 1 { 1.0 } else { 0.55 }) / F64(n).pow(rolloff(frequency)),
    decay: 4.5 + 1.1 * F64(n),
  })

  partials.push(Partial { frequency: frequency * 5.4, level: 0.16, decay: 45.0 })
  partials
}

// The first two partials beat against each other, which makes it shimmer.
fn glass_harp(frequency: F64) -> List<Partial> {
  [(1.0, 1.0), (1.006, 0.25), (2.0, 0.45), (4.0, 0.3), (8.02, 0.08)].map(((ratio, level)) => {
    Partial { frequency: frequency * ratio, level, decay: 0.8 + 0.0016 * frequency * ratio }
  })
}

// A string that's plucked a seventh of the way along lacks every seventh harmonic.
fn plucked(frequency: F64) -> List<Partial> {
  harmonics(frequency).map(n => Partial {
    frequency: frequency * F64(n),
    level: (pi * F64(n) / 7.0).sin() / F64(n).pow(rolloff(frequency) + 0.3),
    decay: 6.0 + 2.2 * F64(n),
  })
}

fn harmonics(frequency: F64) -> List<Int> {
  List.filled_by((5000.0 / frequency).to_int_clamped(2, 16), i => i + 1)
}

// Low notes are brighter, since a small speaker can only suggest them by their harmonics.
fn rolloff(frequency: F64) -> F64 { 0.85 + frequency / 1100.0 }

// Three pipes, slightly out of tune with each other, which hold one note of the last chord.
pub fn organ(pitch: Int, length: F64, rate: F64) -> List<F32> {
  frequency = frequency_of(F64(pitch))
  var flat = Sawtooth(rate), true_pipe = Sawtooth(rate), sharp = Sawtooth(rate)
  var filter = Filter(rate, 0.9)
  count = synth.sample_count(length, rate)
  samples = List.filled_by(count, i => {
    left = 1.0 - F64(i) / F64(count)
    chorus = flat.next(frequency * 0.996) + sharp.next(frequency * 1.005)
    filter.next(true_pipe.next(frequency) + 0.5 * chorus, 320.0 + 1100.0 * left * left).low
  })

  synth.finish(samples, rate, 0.02, length * 0.7)
}

// The slide scoops up to `from`, and then sags to `to` while the mute opens and shuts.
pub fn trombone(from: Int, to: Int, length: F64, rate: F64) -> List<F32> {
  var lips = Sawtooth(rate), mute = Filter(rate, 2.4)
  samples = List.filled_by(synth.sample_count(length, rate), i => {
    time = F64(i) / rate
    progress = time / length
    scoop = 6.0 * (-11.0 * time).exp()
    wobble = 0.45 * time * (tau * 6.0 * time).sin()
    pitch = F64(from) + F64(to - from) * progress * progress - scoop + wobble
    cutoff = 480.0 + 1500.0 * (pi * progress.pow(0.7)).sin() + 350.0 * wobble
    mute.next(lips.next(frequency_of(pitch)), cutoff).low
  })

  synth.finish(samples, rate, 0.04, 0.09)
}
