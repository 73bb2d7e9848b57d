const rate = 16000.0

// How much of a pitch there is in some samples.
fn strength(samples: [F32], pitch: Int) -> F64 {
  turn = tau * 440.0 * 2.0.pow(F64(pitch - 69) / 12.0) / rate
  var x = 0.0, y = 0.0
  for i, sample in samples {
    x += F64(sample) * (turn * F64(i)).cos()
    y += F64(sample) * (turn * F64(i)).sin()
  }

  x.hypot(y)
}

fn loudest_pitch(samples: [F32]) -> Int? {
  List.filled_by(80, i => 24 + i).max_by(pitch => strength(samples, pitch))
}

test "each instrument sounds the pitch that it's asked for, from the lowest to the highest" {
  pitch = each(31, 48, 69, 96)
  expect loudest_pitch(tone(each(Voice.road, :river, :railway), pitch, 0.5, rate)) == pitch
}

test "so does the organ" {
  pitch = each(31, 55)
  expect loudest_pitch(organ(pitch, 0.5, rate)) == pitch
}

test "a tone starts and ends in silence, and never clips" {
  samples = tone(each(Voice.road, :river, :railway), 60, 0.5, rate)
  expect samples.first() == 0.0 and samples.last() == 0.0
  expect samples.map(sample => sample.abs()).max() == 1.0
}

test "the trombone slides down" {
  samples = trombone(60, 50, 1.2, rate)
  expect loudest_pitch(samples[4000..7000]) == 59
  expect loudest_pitch(samples[16500..]) is some(51 | 52)
}
