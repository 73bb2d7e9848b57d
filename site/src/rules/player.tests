fn take_cues(edit player: Player) -> List<Cue> {
  var cues = List<Cue>()
  while player.take_cue(0.02, 0.2) is some(cue) { cues.push(cue) }
  cues
}

test "a note is dark until its cue is due, and then fades" {
  var player = Player(1)
  note = take_cues(edit player)[0].show.sounding()[0]
  player.pass_time(0.01)
  expect player.lights().is_empty()
  player.pass_time(0.01)
  expect player.lights().get(note) == 1.0
  player.pass_time(0.25)
  expect (player.lights().get(note) else 0.0).is_near(0.5, 0.001)
  player.pass_time(0.26)
  expect player.lights().is_empty()
}

test "however uneven the frames, the lit notes are those just heard" (frames: List<u8>) {
  var player = Player(2), cues = List<Cue>()
  player.ask(:halve(:sideways, :high))
  for milliseconds in frames.repeat(4) {
    cues.append(take_cues(edit player))
    player.pass_time(F64(milliseconds) / 1000.0)
    folded_at =
      cues.last_where(cue => cue.show.act is :fold(_, _) and cue.at <= player.now)?.at else 0.0
    ringing = cues.filter(cue => folded_at <= cue.at <= player.now < cue.at + 0.5)
    expect Set.of(player.lights().keys()) == Set.of(ringing.flat_map(cue => cue.show.sounding()))
  }
}

test "the beat keeps to the tempo, and swings" {
  var player = Player(1), cues = List<Cue>()
  for _ in 0..200 {
    cues.append(take_cues(edit player))
    player.pass_time(0.07)
  }

  beat = 60.0 / F64(Show(1).tune.tempo)
  expect (cues[64].at - cues[0].at).is_near(32.0 * beat, 0.0001)
  expect (cues[1].at - cues[0].at).is_near(0.58 * beat, 0.0001)
}

test "a pause skips no tick and repeats none" {
  var player = Player(1)
  before = take_cues(edit player)
  player.pass_time(60.0)
  after = take_cues(edit player)
  expect before.map(cue => cue.show.tick) == [0]

  // The short half of a beat fits within the lead, so two cues come at once.
  expect after.map(cue => cue.show.tick) == [1, 2]
  expect after[0].at.is_near(60.02, 0.0001)
}
