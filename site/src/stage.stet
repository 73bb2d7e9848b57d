// The canvas, and the loop that moves the piece on and draws it.
import browser
import ./drawing
import ./glass/geometry { Point, point }
import ./pencil
import ./picture/camera { Camera }
import ./picture/drag { Drag, draw_preview }
import ./picture/ink { Pen }
import ./picture/note_art
import ./picture/pose { Pose }
import ./picture/scene { Scene }
import ./playback
import ./rules/folding { Fold }

// A denser screen than this costs more to fill than it gains in sharpness.
const highest_density = 2.0

var dragging: Drag? = none

// This is the pose of the latest frame, by which the pointer finds its place on the map.
var seen: Pose? = none

live dragged_fold = if drawing.is_on { none } else { fold_of(@dragging, @seen?.camera) }

pub view Stage() {
  <canvas
    role="img"
    aria-label="The stained-glass map"
    class.dragging={@dragging is not none}
    class.drawing={drawing.is_on}
    on.mount={await animate(element)}
    on.pointerdown={grab(event)}
    on.pointermove={pull(event)}
    on.pointerup={let_go(event)}
    on.pointercancel={lose_grip()}
    on.pointerleave={if not event.touch { drawing.point_at(none) }}
  ></canvas>
}

fn fold_of(gesture: Drag?, seen_by: Camera?) -> Fold? {
  (try gesture).fold(try seen_by, playback.shown.sheet.outline())
}

fn grab(event: PointerEvent) {
  if event.button != 0 { return }
  if drawing.is_on { return pencil.put_down(event, @seen else return) }
  at = point(event.x, event.y)

  // A second finger means a pinch or a slip, and not a fold.
  @dragging = if @dragging is none { Drag { pointer: event.id, from: at, to: at } } else { none }
}

fn pull(event: PointerEvent) {
  if @seen is some(pose) { pencil.move(event, pose) }
  if edit @dragging is some(gesture) and gesture.pointer == event.id {
    gesture.to = point(event.x, event.y)
  }
}

fn let_go(event: PointerEvent) {
  if @seen is some(pose) { pencil.lift(event, pose) }
  if @dragging?.pointer != event.id { return }
  if @dragged_fold is some(fold) {
    playback.ask(:fold(fold))
  } else if playback.state == :waiting {
    playback.toggle()
  }

  @dragging = none
}

fn lose_grip() {
  @dragging = none
  pencil.cancel()
}

fn animate(canvas: HTMLCanvasElement) {
  pen = canvas.get_context("2d") else return
  var scene = Scene(playback.player.current.show, size_of(canvas))
  var last_frame = Clock.monotonic()
  loop {
    _ = await Window.next_frame()
    seconds = playback.run_frame(edit last_frame)
    scene.follow(playback.player, size_of(canvas), seconds)
    if is_windy() { scene.blow(playback.player, seconds) }
    wipe(canvas, pen)
    scene.draw(pen, playback.player)
    pose = scene.pose(playback.player)
    @seen = pose
    if @dragged_fold is some(fold) {
      draw_preview(pen, scene.camera, playback.shown.sheet.outline(), fold)
    }

    if drawing.pointed is some(cell) { note_art.draw_cursor(pen, pose, cell, "#f4b942") }
    if drawing.draft is some(draft) { note_art.draw_cursor(pen, pose, draft.cursor, "white") }
  }
}

fn is_windy() -> Bool {
  playback.state != :paused and not Window.matches_media("(prefers-reduced-motion: reduce)")
}

fn size_of(canvas: HTMLCanvasElement) -> Point {
  point(F64(max(canvas.client_width, 1)), F64(max(canvas.client_height, 1)))
}

fn wipe(canvas: HTMLCanvasElement, pen: Pen) {
  density = min(window.device_pixel_ratio, highest_density)
  size = size_of(canvas)
  (width, height) = ((size.x * density).to_int_clamped(), (size.y * density).to_int_clamped())
  if canvas.width != width { canvas.width = width }
  if canvas.height != height { canvas.height = height }
  pen.set_transform(density, 0, 0, density, 0, 0)
  pen.clear_rect(0, 0, size.x, size.y)
  pen.line_cap = :round
  pen.line_join = :round
}
