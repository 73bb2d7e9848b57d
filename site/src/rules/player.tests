import random
import ./history { link_shown }
import ./link { Query }
import ./meddling { Meddling, scribble }
import ./session { Session }
import ./voices { Voices }

fn take_cues(edit player: Player) -> List<Cue> {
  var cues = List<Cue>()
  while player.take_cue(0.02, 0.2) is some(cue) { cues.push(cue) }
  cues
}

test "a note is dark until its cue is due, and then fades" {
  var player = Player(1)
  note = take_cues(edit player)[0].show.sounding()[0]
  player.pass_time(0.01)
  expect player.lights().is_empty()
  player.pass_time(0.01)
  expect player.lights().get(note) == 1.0
  player.pass_time(0.25)
  expect (player.lights().get(note) else 0.0).is_near(0.5, 0.001)
  player.pass_time(0.26)
  expect player.lights().is_empty()
}

test "however uneven the frames, the lit notes are those just heard" (frames: List<u8>) {
  var player = Player(2), cues = List<Cue>()
  player.ask(:halve(:sideways, :high))
  for milliseconds in frames.repeat(4) {
    cues.append(take_cues(edit player))
    player.pass_time(F64(milliseconds) / 1000.0)
    folded_at =
      cues.last_where(cue => cue.show.act is :fold(_, _) and cue.at <= player.now)?.at else 0.0
    ringing = cues.filter(cue => folded_at <= cue.at <= player.now < cue.at + 0.5)
    expect Set.of(player.lights().keys()) == Set.of(ringing.flat_map(cue => cue.show.sounding()))
  }
}

test "the beat keeps to the tempo, and swings" {
  var player = Player(1), cues = List<Cue>()
  for _ in 0..200 {
    cues.append(take_cues(edit player))
    player.pass_time(0.07)
  }

  beat = 60.0 / F64(Show(1).tune.tempo)
  expect (cues[64].at - cues[0].at).is_near(32.0 * beat, 0.0001)
  expect (cues[1].at - cues[0].at).is_near(0.58 * beat, 0.0001)
}

test "a pause skips no tick and repeats none" {
  var player = Player(1)
  before = take_cues(edit player)
  player.pass_time(60.0)
  after = take_cues(edit player)
  expect before.map(cue => cue.show.tick) == [0]

  // The short half of a beat fits within the lead, so two cues come at once.
  expect after.map(cue => cue.show.tick) == [1, 2]
  expect after[0].at.is_near(60.02, 0.0001)
}

fn any_accompaniment(edit rng: random.Rng) -> Accompaniment {
  if rng.chance(0.5) { :river } else { :railway }
}

test "whatever is drawn or switched, just the lit notes ring, and no bead is passed over" (
  seed: u32,
) {
  set_time_limit(120s)
  var rng = random.new(seed)
  var session = Session {
    player: Player.open(Link(314, voices: :both)),
    latency: [0.0, 0.04, 0.3][rng.below(3)],
  }

  var road = session.player.settled_road().1
  for _ in 0..150 {
    before = copy session.player.current
    if rng.chance(0.4) {
      road.rows[(before.show.tick + rng.between(-2, 3)).floor_mod(64)] =
        [none, some(6), some(9)][rng.below(3)]
      session.player.redraw(314, road)
    }

    if rng.chance(0.2) {
      session.player.switch(any_accompaniment(edit rng), rng.chance(0.6))
    }

    session.frame(rng.float() * (if rng.chance(0.1) { 0.4 } else { 0.03 }))
    Cue { at, show, .. } = session.player.current
    (ringing, lit) = (session.ringing(), session.player.lights())
    expect ringing.size == lit.size and Set.of(ringing.map(tone => tone.note)) == Set.of(lit.keys())
    expect ringing.all(tone => show.sheet.notes.has(tone.note))

    // A column that the playhead has just reached was struck as it's shown.
    if at != before.at and session.player.now - at < 0.01 and show.sheet == before.show.sheet {
      // A voice that was off just then may have come back since, all in this one frame.
      back = session.switched.filter(it => at < it.at <= session.player.now).map(it => it.voice)
      expect show.sheet.notes_in(show.tick).all(note => lit.has(note) or back.has(note.voice))
    }
  }

  for _ in 0..2 { session.frame(0.5) }
  expect session.player.current.show.road() == road
}

test "erasing a note that rings leaves the others ringing, and one that's drawn just in time sounds" {
  var session = Session { player: Player.open(Link(314, voices: :both)) }
  while session.player.latest.show.tick < 1 { session.frame(0.01) }
  expect session.ringing().map(tone => tone.note.voice) == [:road, :railway]

  var road = Road.empty()
  road.rows[1] = 19
  session.player.redraw(314, road)
  while session.player.current.show.tick < 1 { session.frame(0.01) }
  expect session.ringing().map(tone => (tone.note.voice, tone.note.home.column))
    == [(:railway, 0), (:river, 1), (:road, 1)]
}

test "a road that's drawn in haste waits until its own map is here and flat" {
  var session = Session { player: Player(314) }, seen = List<Link>()
  session.player.ask(:halve(:sideways, :high))
  for _ in 0..30 { session.frame(0.1) }
  for (number, then) in [(314, Request.next_map), (315, :halve(:upright, :high))] {
    session.player.ask(:open_flat)
    expect session.player.settled_road() == (number, Show(number).road())
    session.player.redraw(number, scribble(number))
    expect session.player.settled_road() == (number, scribble(number))
    session.player.ask(then)
  }

  for _ in 0..60 {
    session.frame(0.1)
    seen.push_unique(link_shown(session.player))
  }

  expect seen
      .map(link => (link.number, link.drawing == scribble(link.number), link.folds.size))
      .filter(it => it.1)
    == [(314, true, 0), (315, true, 0), (315, true, 1)]
}

fn shows(session: Session, voice: Voice) -> Bool {
  session.player.current.show.sheet.has_voice(voice)
}

test "a switch comes within a second, and the rest is heard just as if it hadn't been pressed" {
  is_on = each(true, false)
  var untouched = Session {
    player: Player.open(Link(314, voices: if is_on { :railway } else { :both })),
    latency: each(0.0, 0.3),
  }

  untouched.pass(each(0..20))
  var session = copy untouched
  session.player.switch(:river, is_on)
  for _ in 0..50 {
    expect session.player.is_switched_on(:river) == is_on
      and session.player.is_switched_on(:railway)
    session.pass(1)
    untouched.pass(1)
  }

  expect shows(session, :river) == is_on
  expect session.tones.filter(tone => tone.note.voice != :river)
    == untouched.tones.filter(tone => tone.note.voice != :river)
}

test "a switch waits while the map moves, and a second press takes it back" {
  var session = Session { player: Player(314), latency: each(0.0, 0.3) }
  for request in [Request.halve(:sideways, :high), :halve(:upright, :high)] {
    session.player.ask(request)
  }

  while session.player.current.show.act is :play(_) { session.pass(1) }
  session.player.switch(:river, true)
  for is_on in [true, false] { session.player.switch(:railway, is_on) }
  while session.player.current.show.act is not :play(_) {
    expect not shows(session, :river) and session.player.is_switched_on(:river)
    session.pass(1)
  }

  expect shows(session, :river) and not shows(session, :railway)
  expect session.player.current.show.sheet.folds.size == 2
}

test "Next map forgets a switch that's waiting, and one that's pressed after it is for the new map" {
  var session = Session { player: Player(314) }
  if each(true, false) { session.player.ask(:halve(:sideways, :high)) }
  session.pass(30)
  session.player.switch(:river, true)
  session.player.ask(:next_map)
  session.pass(each(0, 30, 60))
  session.player.switch(:railway, true)
  session.pass(200)
  expect link_shown(session.player) == Link(315, voices: :railway)
  expect not session.player.is_switched_on(:river)
}

test "whatever is switched during the chord, the organ holds just the notes that are shown" (
  seed: u32,
) {
  set_time_limit(120s)
  var rng = random.new(seed)
  crammed = Link.read(314, Query { folds: "l32d10l16d5l8l4l2l1" }) else panic("it was refused")
  var session = Session { player: Player.open(crammed), latency: [0.0, 0.04, 0.3][rng.below(3)] }
  for _ in 0..80 {
    if rng.chance(0.3) {
      session.player.switch(any_accompaniment(edit rng), rng.chance(0.5))
    }

    session.frame(rng.float() * 0.12)
    ringing = session.ringing()
    heard = Set.of(ringing.map(tone => tone.note))
    expect heard == Set.of(session.player.lights().keys())
    expect Set.of(ringing.map(tone => (tone.note, "{tone.struck_at}"))).size == ringing.size
    if ringing.any(tone => tone.note.voice == :road) {
      expect heard == Set.of(session.player.current.show.sheet.notes)
    }
  }
}

// Counts the voices that a map should come to, by its switches and the slaps that are seen.
data Gusts { player: Player, voices: Set<Voice>, owed: Int = 0 }

fn Gusts.watch(edit self, ticks: Int) {
  for _ in 0..ticks {
    @player.pass_time(0.25)
    while @player.take_switch(0.0) is not none {}
    show = (@player.take_cue(0.0, 0.0) else panic("a tick is shorter than that")).show
    if show.tick > 0 { continue }
    match show.act {
      :fold(_, :slapped) => @owed += 1
      :join(voice) => {
        expect @owed > 0 and not @voices.has(voice) and (voice == :river or @voices.has(:river))
        @voices.add(voice)
        @owed -= 1
      }
      :blow_in => (@voices, @owed) = (Set(), 0)
      else => {}
    }
  }
}

test "whatever was switched before it and is pressed after it, each gust brings one missing voice" (
  voices: Voices,
  before: Meddling,
  after: Meddling,
) {
  set_time_limit(120s)
  var gusts = Gusts {
    player: Player.open(Link(314, voices: voices)),
    voices: Set.of([Voice.river, :railway].filter(voice => voices.has(voice))),
  }

  gusts.player.set_self_playing(false)
  for (move, pause) in before {
    if move is :switch(voice, is_on) {
      gusts.player.switch(voice, is_on)
      if is_on { gusts.voices.add(voice) } else { gusts.voices.swap_remove(voice) }
    } else if move.request() is some(request) and request is not :gust | :next_map {
      gusts.player.ask(request)
    }

    gusts.watch(pause % 6)
  }

  gusts.player.ask(:gust)
  for (move, pause) in after {
    gusts.watch(pause)
    if move.request() is some(request) { gusts.player.ask(request) }
    if move == :give_back { gusts.player.set_self_playing(true) }
  }

  gusts.player.set_self_playing(false)
  gusts.watch(200)
  expect gusts.owed == 0 or gusts.voices.size == 2
  for voice in [Voice.river, :railway] {
    expect gusts.player.is_switched_on(voice) == gusts.voices.has(voice)
  }
}

test "a late voice waits for a switch that was pressed while the map moved" {
  (presses, expected): (List<Bool>, Voices) = each(([true], :both), ([true, false], :river))
  var session = Session { player: Player(314) }
  session.player.ask(:gust)

  // The river is due after 68 ticks, and this flap is in the air from 64 to 70.
  while session.player.latest.show.tick < 59 { session.pass(1) }
  session.player.ask(:halve(:sideways, :high))
  while session.player.current.show.act is :play(_) { session.pass(1) }
  for is_on in presses { session.player.switch(:river, is_on) }
  session.pass(500)
  expect link_shown(session.player).voices == expected
}

test "a gust goes by the switches that were pressed before it, and not by later ones" {
  (voices, before, expected): (Voices, (Accompaniment, Bool)?, Voices) = each(
    (:both, (:railway, false), :river),
    (:both, none, :railway),
    (:river, (:railway, true), :railway),
  )
  var session = Session { player: Player.open(Link(314, voices: voices)) }
  session.player.ask(:halve(:sideways, :high))
  session.pass(25)
  if before is some((voice, is_on)) { session.player.switch(voice, is_on) }
  session.player.ask(:gust)
  session.player.switch(:river, false)
  session.pass(600)
  expect link_shown(session.player).voices == expected
}

test "a drawing that blows in is drawn on from, and comes back after the finale" {
  var session = Session { player: Player.open(Link(315, drawing: scribble(2))) }
  session.player.jump_to(Link(314))
  session.player.ask(:next_map)
  expect session.player.settled_road() == (315, scribble(2))
  while session.player.current.show.act != :lift_corner { session.frame(0.1) }
  while session.player.current.show.act != :blow_in { session.frame(0.1) }
  expect link_shown(session.player) == Link(315, drawing: scribble(2))
}

test "an older link opens as it says, and the latest drawing still blows in after the map before" {
  older = Link(315, drawing: each(none, some(scribble(3))))
  var session = Session { player: Player(315) }
  session.player.redraw(315, scribble(2))
  session.player.jump_to(older)
  session.pass(10)
  expect link_shown(session.player) == older
    and session.player.settled_road().1 == Show.open(older).road()
  session.player.jump_to(Link(314))
  while session.player.current.show.number == 314 { session.frame(0.1) }
  expect link_shown(session.player) == Link(315, drawing: scribble(2))
}
