// The sounds that have no pitch. Each is a hiss through a filter that sweeps from one frequency to
// another.
import math { pi }
import random
import ./synth { Filter }

pub type Envelope = swell | hit

// `pulses` is how many times a second the noise stutters, if it does.
pub table Noise | length: F64 | envelope: Envelope | from: F64 | to: F64 | resonance: F64
    | pulses: F64 {
  rustle | 1.0  | :swell | 900.0  | 3200.0 | 1.2  | 17.0
  pat    | 0.16 | :hit   | 900.0  | 200.0  | 1.0  | 0.0
  slap   | 0.25 | :hit   | 2400.0 | 300.0  | 0.8  | 0.0
  crunch | 0.38 | :swell | 4200.0 | 1200.0 | 2.0  | 42.0
  rip    | 0.5  | :swell | 700.0  | 3800.0 | 1.0  | 60.0
  whoosh | 0.75 | :swell | 300.0  | 1500.0 | 2.5  | 0.0
  splash | 0.75 | :swell | 500.0  | 2600.0 | 7.0  | 13.0
  steam  | 0.75 | :swell | 1500.0 | 2200.0 | 0.8  | 5.3
  creak  | 2.8  | :swell | 420.0  | 1500.0 | 12.0 | 21.0
}

pub fn Noise.render(self, rate: F64) -> List<F32> {
  var rng = random.new(Int(self)), filter = Filter(rate, @resonance)
  samples = List.filled_by(synth.sample_count(@length, rate), i => {
    time = F64(i) / rate
    progress = time / @length
    stutter = (1.0 - (time * @pulses).floor_mod(1.0)).powi(3)
    hiss = (rng.float() - 0.5) * stutter * @envelope.level(progress)
    filter.next(hiss, @from + (@to - @from) * progress).band
  })

  synth.finish(samples, rate, 0.001, 0.02)
}

fn Envelope.level(self, progress: F64) -> F64 {
  match self {
    :swell => (pi * progress).sin()
    :hit => (1.0 - progress).powi(4)
  }
}

// A steady hiss, which can be looped.
pub fn hiss(length: F64, rate: F64) -> List<F32> {
  var rng = random.new(0)
  List.filled_by(synth.sample_count(length, rate), _ => F32(2.0 * rng.float() - 1.0))
}

// How a small chapel answers a click. Each ear has its own seed.
pub fn echo(seed: Int, rate: F64) -> List<F32> {
  var rng = random.new(seed), filter = Filter(rate, 0.7)
  count = synth.sample_count(1.1, rate)
  samples = List.filled_by(count, i => {
    filter.next(rng.float() - 0.5, 3200.0).low * Envelope.hit.level(F64(i) / F64(count))
  })

  synth.finish(samples, rate, 0.02, 0.02)
}

test "every noise is audible, starts and ends in silence, and never clips" {
  samples = Noise.all[each(0..Noise.all.size)].render(16000.0)
  expect samples.first() == 0.0 and samples.last() == 0.0
  expect samples.map(sample => sample.abs()).max() == 1.0
}
