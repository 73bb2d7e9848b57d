import ../glass/geometry { center_of, point }
import ../rules/director { Request }
import ../rules/meddling { Meddling }
import ../rules/session { Session }
import ../rules/show { MapNumber }

const viewport = point(1280.0, 600.0)

// Each of these throws the start of the tune well outside the picture that the camera had.
const overhang: List<Request> = [
  :halve(:sideways, :low),
  :fold(Fold { axis: :sideways, crease: 40, flap: :high }),
]

const sudden_opening: List<Request> = [
  :halve(:sideways, :low), :halve(:upright, :low), :halve(:sideways, :low), :open_flat,
]

test "the camera keeps up, so that no note sounds outside the picture" {
  var player = Player(1), scene = Scene(player.current.show, viewport)
  for request in each(overhang, sudden_opening) { player.ask(request) }
  for _ in 0..400 {
    _ = player.take_cue(0.02, 0.15)
    player.pass_time(0.02)
    scene.follow(player, viewport, 0.02)
    for bead, _ in lit_beads(player) {
      at = scene.pose(player).project(center_of(bead.cell))
      expect 0.0 < at.x < viewport.x and 0.0 < at.y < viewport.y
    }
  }
}

table Screen        | size: Point {
  laptop            | viewport
  phone             | point(360.0, 420.0)
  phone_on_its_side | point(667.0, 230.0)
}

fn check_next_frame(edit session: Session, edit scene: Scene) {
  size = scene.camera.viewport
  session.frame(0.05)
  scene.follow(session.player, size, 0.05)
  scene.blow(session.player, 0.05)

  lit = lit_beads(session.player)
  expect Set.of(lit.keys()) == Set.of(session.ringing().map(tone => tone.bead))
  pose = scene.pose(session.player)
  for bead, _ in lit {
    at = pose.project(center_of(bead.cell))
    expect pose.flap is none and 0.0 < at.x < size.x and 0.0 < at.y < size.y
  }
}

test "all through the story, the lit beads are those that ring, and are in the picture" {
  set_time_limit(120s)
  screen = each(Screen.laptop, :phone, :phone_on_its_side)
  var session = Session { player: Player(5) }, scene = Scene(Show(5), screen.size)
  while session.player.current.show.number == 5 { check_next_frame(edit session, edit scene) }
}

test "so are they after any meddling" (number: MapNumber, screen: Screen, moves: Meddling) {
  set_time_limit(120s)
  var session = Session { player: Player(number) }, scene = Scene(Show(number), screen.size)
  for (move, pause) in moves {
    match move.request() {
      some(request) => session.player.ask(request)
      none if move is :switch(voice, is_on) => session.player.switch(voice, is_on)
      none => session.player.set_self_playing(true)
    }

    for _ in 0..4 * pause { check_next_frame(edit session, edit scene) }
  }

  for _ in 0..200 { check_next_frame(edit session, edit scene) }
}
