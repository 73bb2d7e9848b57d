// All that the canvas shows. A scene follows the player, and has no say in what happens.
import browser
import ../glass/geometry { Point, Rect, rect_of }
import ../glass/landscape { Panel }
import ../glass/piles { Pile }
import ../rules/beads { Bead }
import ../rules/folding { Fold, Side, panel_columns }
import ../rules/gale
import ../rules/player { Player }
import ../rules/road { Road }
import ../rules/show { Show }
import ../rules/tune { compose }
import ./camera { Camera }
import ./corner_art
import ./glass_art
import ./hand_art
import ./hands { Hand, wanted }
import ./ink { Pen }
import ./note_art
import ./pose { Pose, drift_during, flap_during }
import ./sky_art { Wind }

// All that the piles depend on, which are too costly to work out for each frame.
data Layout { number: Int, drawing: Road?, folds: List<Fold>, pile_width: Int }

pub type Scene {
  pub readonly camera: Camera,
  layout: Layout,
  panels: List<Panel>,
  piles: List<Pile>,
  hands: List<Hand>,
  wind: Wind = Wind {},
}

pub fn Scene.new(show: Show, viewport: Point) -> Scene {
  var panels = landscape.glaze(show.number, compose(show.number))
  if show.drawing is not none { landscape.reroute(edit panels, show.tune) }
  layout = layout_of(show)
  camera = Camera(rect_of(show.sheet.outline()), viewport)
  Scene {
    hands: Side.all.map(side => wanted(side, show, 0.0, Pose { camera })),
    camera,
    piles: piles.pile_up(panels, show.sheet, layout.pile_width),
    layout,
    panels,
  }
}

fn layout_of(show: Show) -> Layout {
  outline = show.sheet.outline()
  narrowest = if show.act is :fold(fold, _) | :unfold(fold, _) {
    outline.after(fold)
  } else {
    outline
  }

  pile_width = min(narrowest.columns.size(), panel_columns)
  Layout { number: show.number, drawing: show.drawing, folds: show.sheet.folds, pile_width }
}

// A flap may overhang, and has to be in the picture by the time that it lands and sounds.
fn subject_of(show: Show) -> Rect {
  outline = show.sheet.outline()
  :fold(fold, _) = show.act else return rect_of(outline)
  rect_of(outline).including(rect_of(outline.after(fold)))
}

pub fn Scene.follow(edit self, player: Player, viewport: Point, seconds: F64) {
  show = player.current.show
  layout = layout_of(show)
  if layout.number != @layout.number {
    self = Scene { ..Scene(show, viewport), hands: @hands, wind: @wind }
  } else if layout != @layout {
    if layout.drawing != @layout.drawing { landscape.reroute(edit @panels, show.tune) }
    @piles = piles.pile_up(@panels, show.sheet, layout.pile_width)
    @layout = layout
  }

  target = subject_of(show)
  @camera = Camera(@camera.frame, viewport).moved_toward(target, 1.0 - (-4.5 * seconds).exp())
  pose = @pose(player)
  for edit hand in @hands {
    hand.move_toward(
      wanted(hand.side, show, player.act_progress(), pose),
      1.0 - (-22.0 * seconds).exp(),
    )
  }
}

pub fn Scene.blow(edit self, player: Player, seconds: F64) {
  @wind.blow(gale.strength(player), seconds)
}

pub fn Scene.pose(self, player: Player) -> Pose {
  (act, progress) = (player.current.show.act, player.act_progress())
  Pose {
    camera: @camera,
    flap: flap_during(act, progress),
    ripple_phase: @wind.travel * 15.0,
    ripple_height: @camera.viewport.x * 0.016 * @wind.strength,
    drift: drift_during(act, progress),
  }
}

pub fn Scene.draw(self, pen: Pen, player: Player) {
  show = player.current.show
  pose = @pose(player)
  lights = lit_beads(player)
  counts = beads.tally(show.sheet, show.sheet.notes)
  sky_art.draw(pen, @camera.viewport, @wind)
  note_art.draw_stave(pen, @camera, lights)

  // The flap comes second, since it passes over the rest of the map, which shows through it.
  for is_lifted in [false, true] {
    part = @piles.filter(pile => pose.lifts(pile.corner()) == is_lifted)
    if is_lifted and pose.flap is some(flap) { pen.global_alpha = 1.0 - 0.45 * flap.angle.sin() }
    glass_art.draw(pen, pose, part, show.sheet, lights)
    pen.global_alpha = 1
    if not is_lifted {
      note_art.draw_playhead(pen, pose, show, player.tick_progress())
    }

    if is_lifted == (pose.flap is not none) {
      @draw_handling(pen, pose, player)
      note_art.draw_pitch_names(pen, @camera, show, lights)
    }

    note_art.draw_beads(
      pen,
      pose,
      counts.filter((bead, _) => pose.lifts(bead.cell) == is_lifted),
      lights,
    )
  }
}

// These go over the glass but under its beads, so that they never hide a note that's sounding.
fn Scene.draw_handling(self, pen: Pen, pose: Pose, player: Player) {
  show = player.current.show
  if show.act == :lift_corner {
    corner_art.draw(pen, pose, rect_of(show.sheet.outline()), player.act_progress())
  }

  for hand in @hands { hand_art.draw(pen, hand, @camera.viewport) }
}

// A bead is as bright as the brightest note in it.
fn lit_beads(player: Player) -> Map<Bead, F64> {
  var lights = Map<Bead, F64>()
  for note, light in player.lights() {
    edit brightest = lights.get_or_insert(beads.bead_of(player.current.show.sheet, note), 0.0)
    brightest = max(brightest, light)
  }

  lights
}
