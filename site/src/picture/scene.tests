import ../glass/geometry { center_of, point }
import ../rules/director { Request }
import ../rules/meddling { Meddling }
import ../rules/paper { Paper }
import ../rules/player { Cue, Revision }
import ../rules/show { MapNumber }

const viewport = point(1280.0, 600.0)

// Each of these throws the start of the tune well outside the picture that the camera had.
const overhang: List<Request> = [
  :halve(:sideways, :low),
  :fold(Fold { axis: :sideways, crease: 40, flap: :high }),
]

const sudden_opening: List<Request> = [
  :halve(:sideways, :low), :halve(:upright, :low), :halve(:sideways, :low), :open_flat,
]

test "the camera keeps up, so that no note sounds outside the picture" {
  var player = Player(1), scene = Scene(player.current.show, viewport)
  for request in each(overhang, sudden_opening) { player.ask(request) }
  for _ in 0..400 {
    _ = player.take_cue(0.02, 0.15)
    player.pass_time(0.02)
    scene.follow(player, viewport, 0.02)
    for bead, _ in lit_beads(player) {
      at = scene.pose(player).project(center_of(bead.cell))
      expect 0.0 < at.x < viewport.x and 0.0 < at.y < viewport.y
    }
  }
}

table Screen        | size: Point {
  laptop            | viewport
  phone             | point(360.0, 420.0)
  phone_on_its_side | point(667.0, 230.0)
}

// A bead, as it lay when it was struck, and how long it sounds for.
data Ringing { bead: Bead, struck_at: F64, from: F64, to: F64 }

// Does what the page does in each frame, and keeps its own account of what can be heard.
data Rehearsal { player: Player, scene: Scene, ringing: List<Ringing> = [] }

fn Rehearsal.new(number: MapNumber, screen: Screen) -> Rehearsal {
  Rehearsal { player: Player(number), scene: Scene(Show(number), screen.size) }
}

fn Rehearsal.listen(edit self) {
  while @player.take_cue(0.02, 0.15) is some(cue) {
    if cue.damps_notes() {
      for edit tone in @ringing { tone.to = min(tone.to, cue.at) }
    }

    @ringing.append(struck_in(cue))
  }
}

fn Rehearsal.hear_revision(edit self, revision: Revision) {
  for edit tone in @ringing {
    if tone.bead.voice == revision.voice and revision.erased.has(tone.struck_at) {
      tone.to = min(tone.to, revision.at)
    }
  }

  cue = revision.struck_again else return
  for tone in struck_in(cue).filter(tone => tone.bead.voice == revision.voice) {
    @ringing.push(Ringing { ..tone, from: max(tone.from, revision.at) })
  }
}

fn struck_in(cue: Cue) -> List<Ringing> {
  paper = Paper.after(cue.show.sheet.folds)
  length = if cue.show.act == :chord { 3.0 } else { 0.5 }
  cue.show.sounding().map(note => {
    bead = Bead { voice: note.voice, cell: paper.place(note.home) }
    Ringing { bead, struck_at: cue.at, from: cue.at, to: cue.at + length }
  })
}

fn Rehearsal.check_next_frame(edit self) {
  size = @scene.camera.viewport
  while @player.take_switch(0.02) is some(revision) { @hear_revision(revision) }
  @listen()
  @player.pass_time(0.05)
  @scene.follow(@player, size, 0.05)
  @scene.blow(@player, 0.05)

  now = @player.now
  @ringing.retain(tone => now < tone.to)
  lit = lit_beads(@player)
  expect Set.of(lit.keys())
    == Set.of(@ringing.filter(tone => tone.from <= now).map(tone => tone.bead))
  pose = @scene.pose(@player)
  for bead, _ in lit {
    at = pose.project(center_of(bead.cell))
    expect pose.flap is none and 0.0 < at.x < size.x and 0.0 < at.y < size.y
  }
}

test "all through the story, the lit beads are those that ring, and are in the picture" {
  set_time_limit(120s)
  var rehearsal = Rehearsal(5, each(Screen.laptop, :phone, :phone_on_its_side))
  while rehearsal.player.current.show.number == 5 { rehearsal.check_next_frame() }
}

test "so are they after any meddling" (number: MapNumber, screen: Screen, moves: Meddling) {
  set_time_limit(120s)
  var rehearsal = Rehearsal(number, screen)
  for (move, pause) in moves {
    match move.request() {
      some(request) => rehearsal.player.ask(request)
      none if move is :switch(voice, is_on) => rehearsal.player.switch(voice, is_on)
      none => rehearsal.player.set_self_playing(true)
    }

    for _ in 0..4 * pause { rehearsal.check_next_frame() }
  }

  for _ in 0..200 { rehearsal.check_next_frame() }
}
