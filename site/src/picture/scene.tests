import ../glass/geometry { center_of, point }
import ../rules/director { Request }

const viewport = point(1280.0, 600.0)

// Each of these throws the start of the tune well outside the picture that the camera had.
const overhang: List<Request> = [
  :halve(:sideways, :low),
  :fold(Fold { axis: :sideways, crease: 40, flap: :high }),
]

const sudden_opening: List<Request> = [
  :halve(:sideways, :low), :halve(:upright, :low), :halve(:sideways, :low), :open_flat,
]

test "the camera keeps up, so that no note sounds outside the picture" {
  var player = Player(1), scene = Scene(player.current.show, viewport)
  for request in each(overhang, sudden_opening) { player.ask(request) }
  for _ in 0..400 {
    _ = player.take_cue(0.02, 0.15)
    player.pass_time(0.02)
    scene.follow(player, viewport, 0.02)
    for bead, _ in lit_beads(player) {
      at = scene.pose(player).project(center_of(bead.cell))
      expect 0.0 < at.x < viewport.x and 0.0 < at.y < viewport.y
    }
  }
}
