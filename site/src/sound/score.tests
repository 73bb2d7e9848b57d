import ../rules/director { Request }
import ../rules/folding { Fold }
import ../rules/paper { Paper, pitch_in_c }

// The sounds of each tick, once map 1 has been asked for these things. That map is in D.
fn sounds_after(requests: [Request], ticks: Int) -> List<List<Sound>> {
  var show = Show(1)
  for request in requests { show.ask(request) }
  List.filled_by(ticks, _ => {
    heard = strikes(Cue { at: 0.0, length: 0.2, show }).map(strike => strike.sound)
    show.advance()
    heard
  })
}

test "the road starts on D4, rests, and climbs" {
  expect sounds_after([], 5)
    == [[:tone(:road, 62)], [], [:tone(:road, 62)], [:tone(:road, 64)], [:tone(:road, 66)]]
}

test "no note sounds while a flap is in the air, and then the tune is upside down" {
  heard = sounds_after([:halve(:upright, :low)], 13)
  expect heard[2..8].flatten() == [:noise(:rustle), :noise(:pat)]
  expect heard[8..].flatten()
    == [:tone(:road, 78), :tone(:road, 78), :tone(:road, 76), :tone(:road, 74)]
}

test "a gust has three smears of the trombone, and then a slap" {
  halve = Request.halve(:sideways, :high)
  heard = sounds_after([halve, halve, halve, :gust], 40).flatten()
  expect heard.filter(sound => sound is :smear(_, _) | :noise(:slap))
    == [:smear(:high, 2), :smear(:lower, 2), :smear(:lowest, 2), :noise(:slap)]
}

test "the last chord is B minor seventh, low on the organ" {
  var show = Show(1)
  while show.act != :chord { show.advance() }
  heard = strikes(Cue { at: 0.0, length: 0.2, show }).map(strike => strike.sound)
  expect Set.of(heard) == Set.of([35, 42, 50, 54, 57].map(pitch => Sound.organ(pitch)))
}

// Every tick of a map's story, until it blows away.
fn story(number: Int) -> List<Cue> {
  var show = Show(number), cues = List<Cue>()
  while show.act != :blow_away {
    cues.push(Cue { at: 0.2 * F64(cues.size), length: 0.2, show })
    show.advance()
  }

  cues
}

test "all through the story, each voice plays its own instrument at the pitch of its row" {
  for cue in story(each(1..=6)) {
    if cue.show.act is not :play(_) { continue }
    paper = Paper.after(cue.show.sheet.folds)
    expected = Set.of(cue.show.sounding().map(note => {
      Sound.tone(note.voice, pitch_in_c(paper.place(note.home).row) + cue.show.tune.transposition)
    }))

    heard = strikes(cue).map(strike => strike.sound)
    expect Set.of(heard) == expected and heard.size == expected.size
  }
}

// How many notes each tone of this cue stands for, and its gain.
fn gains(cue: Cue) -> List<(Int, F64)> {
  counts = tally(cue.show.sheet, cue.show.sounding()).values()
  heard = strikes(cue)
  List.filled_by(counts.size, i => (counts[i], heard[i].gain))
}

test "however a map lies, a bead is louder than every bead of fewer notes, and none is faint" {
  var by_sheet = Map<(List<Fold>, Int), List<(Int, F64)>>()
  for cue in story(each(1..=6)) {
    edit heard = by_sheet.get_or_insert((cue.show.sheet.folds, cue.show.sheet.notes.size), [])
    for tone in gains(cue) { heard.push_unique(tone) }
  }

  for _, heard in by_sheet {
    for (count, gain) in heard {
      expect gain > 0.05
      for (fewer, other_gain) in heard {
        if fewer < count { expect gain > other_gain }
      }
    }
  }
}

test "the road alone has the full level, and a chord of all its notes has 1.46 times that" {
  var show = Show(1)
  expect gains(Cue { at: 0.0, length: 0.2, show }) == [(1, 0.42)]
  while show.act != :chord {
    show.ask(:halve(:sideways, :high))
    show.advance()
  }

  power = gains(Cue { at: 0.0, length: 0.2, show }).sum(((_, gain)) => gain * gain)
  expect power.sqrt().is_near(1.46 * 0.42, 0.001)
}
