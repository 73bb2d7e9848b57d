import ../rules/director { Request }

// The sounds of each tick, once map 1 has been asked for these things. That map is in D.
fn sounds_after(requests: [Request], ticks: Int) -> List<List<Sound>> {
  var show = Show(1)
  for request in requests { show.ask(request) }
  List.filled_by(ticks, _ => {
    heard = strikes(Cue { at: 0.0, length: 0.2, show }).map(strike => strike.sound)
    show.advance()
    heard
  })
}

test "the road starts on D4, rests, and climbs" {
  expect sounds_after([], 5)
    == [[:tone(:road, 62)], [], [:tone(:road, 62)], [:tone(:road, 64)], [:tone(:road, 66)]]
}

test "no note sounds while a flap is in the air, and then the tune is upside down" {
  heard = sounds_after([:halve(:upright, :low)], 13)
  expect heard[2..8].flatten() == [:noise(:rustle), :noise(:pat)]
  expect heard[8..].flatten()
    == [:tone(:road, 78), :tone(:road, 78), :tone(:road, 76), :tone(:road, 74)]
}

test "a gust has three smears of the trombone, and then a slap" {
  halve = Request.halve(:sideways, :high)
  heard = sounds_after([halve, halve, halve, :gust], 40).flatten()
  expect heard.filter(sound => sound is :smear(_, _) | :noise(:slap))
    == [:smear(:high, 2), :smear(:lower, 2), :smear(:lowest, 2), :noise(:slap)]
}

test "the last chord is B minor seventh, low on the organ" {
  var show = Show(1)
  while show.act != :chord { show.advance() }
  heard = strikes(Cue { at: 0.0, length: 0.2, show }).map(strike => strike.sound)
  expect Set.of(heard) == Set.of([35, 42, 50, 54, 57].map(pitch => Sound.organ(pitch)))
}
