import ./score { Sound }

const rate = 16000.0

// How much of a pitch there is in some samples.
fn strength(samples: [F32], pitch: Int) -> F64 {
  strength_at(samples, 440.0 * 2.0.pow(F64(pitch - 69) / 12.0))
}

fn strength_at(samples: [F32], frequency: F64) -> F64 {
  turn = tau * frequency / rate
  var x = 0.0, y = 0.0
  for i, sample in samples {
    x += F64(sample) * (turn * F64(i)).cos()
    y += F64(sample) * (turn * F64(i)).sin()
  }

  x.hypot(y)
}

fn loudest_pitch(samples: [F32]) -> Int? {
  List.filled_by(80, i => 24 + i).max_by(pitch => strength(samples, pitch))
}

test "each instrument sounds the pitch that it's asked for, from the lowest to the highest" {
  pitch = each(31, 48, 69, 96)
  expect loudest_pitch(tone(each(Voice.road, :river, :railway), pitch, 0.5, rate)) == pitch
}

test "so does the organ" {
  pitch = each(31, 55)
  expect loudest_pitch(organ(pitch, 0.5, rate)) == pitch
}

test "a note of the score has its own pitch, and lasts for as long as it's lit" {
  pitch = each(35, 62, 93)
  short = Sound.tone(each(Voice.road, :river, :railway), pitch).render(rate)
  expect loudest_pitch(short) == pitch and short.size == 8000
}

test "so has a note of the chord, which a listener can leave in any row" {
  pitch = each(35, 62, 93)
  held = Sound.organ(pitch).render(rate)
  expect loudest_pitch(held[..8000]) == pitch and held.size == 48000
}

test "the reed, the glass harp and the plucked bass can be told apart by their harmonics" {
  (voice, has_third, has_seventh) =
    each((Voice.road, true, true), (Voice.river, false, false), (Voice.railway, true, false))
  samples = Sound.tone(voice, 57).render(rate)
  faintest = 0.01 * strength_at(samples, 220.0)
  expect (strength_at(samples, 3.0 * 220.0) > faintest) == has_third
  expect (strength_at(samples, 7.0 * 220.0) > faintest) == has_seventh
}

test "a tone starts and ends in silence, and never clips" {
  samples = tone(each(Voice.road, :river, :railway), 60, 0.5, rate)
  expect samples.first() == 0.0 and samples.last() == 0.0
  expect samples.map(sample => sample.abs()).max() == 1.0
}

test "the trombone slides down" {
  samples = trombone(60, 50, 1.2, rate)
  expect loudest_pitch(samples[4000..7000]) == 59
  expect loudest_pitch(samples[16500..]) is some(51 | 52)
}
