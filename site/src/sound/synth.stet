// The parts that every sound is built from. Times are in seconds, and `rate` is in samples a
// second.
import math { pi, tau }

// One sine wave of a struck tone. It loses `decay` nepers a second.
pub data Partial { frequency: F64, level: F64, decay: F64 }

// A resonant filter in the state-variable form, whose cutoff can be swept without it going
// unstable.
pub type Filter { rate: F64, damping: F64, band_state: F64 = 0.0, low_state: F64 = 0.0 }
pub data Filtered { low: F64, band: F64 }

pub type Sawtooth { rate: F64, phase: F64 = 0.5 }

pub fn sample_count(length: F64, rate: F64) -> Int { (length * rate).to_int_clamped(low: 0) }

// Each partial is a point that spirals inward, which costs much less than a sine for each sample.
pub fn ring(partials: [Partial], length: F64, rate: F64) -> List<F64> {
  var samples = List.filled(sample_count(length, rate), 0.0)
  for partial in partials {
    if partial.frequency >= rate / 2.0 { continue }
    shrink = (-partial.decay / rate).exp()
    turn = tau * partial.frequency / rate
    (cos, sin) = (shrink * turn.cos(), shrink * turn.sin())
    var x = partial.level, y = 0.0
    for edit sample in samples {
      sample += y
      next_x = x * cos - y * sin
      y = x * sin + y * cos
      x = next_x
    }
  }

  samples
}

// Fades both ends, so that neither clicks, and scales the loudest sample to 1.
pub fn finish(take samples: List<F64>, rate: F64, attack: F64, release: F64) -> List<F32> {
  last = samples.size - 1
  var peak = 0.0
  for i in 0..=last {
    samples[i] *= min(1.0, min(F64(i) / (attack * rate), F64(last - i) / (release * rate)))
    peak = max(peak, samples[i].abs())
  }

  samples.map(sample => F32(sample / peak))
}

pub fn Filter.new(rate: F64, resonance: F64) -> Filter { Filter { rate, damping: 1.0 / resonance } }

pub fn Filter.next(edit self, input: F64, cutoff: F64) -> Filtered {
  gain = pi * cutoff / @rate
  band = (@band_state + gain * (input - @low_state)) / (1.0 + gain * (gain + @damping))
  low = @low_state + gain * band
  @band_state = 2.0 * band - @band_state
  @low_state = 2.0 * low - @low_state
  Filtered { low, band }
}

pub fn Sawtooth.new(rate: F64) -> Sawtooth { Sawtooth { rate } }

pub fn Sawtooth.next(edit self, frequency: F64) -> F64 {
  step = frequency / @rate
  @phase += step
  if @phase >= 1.0 { @phase -= 1.0 }

  // The samples on either side of the drop are rounded off, or it would whistle with aliases.
  after = max(1.0 - @phase / step, 0.0)
  before = max(1.0 - (1.0 - @phase) / step, 0.0)
  2.0 * @phase - 1.0 + after * after - before * before
}
