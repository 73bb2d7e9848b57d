import ../rules/folding { Outline, Span }

test "any map fits any screen, with its high notes at the top" {
  viewport = each(point(1280.0, 560.0), point(390.0, 480.0), point(800.0, 240.0))
  columns = Span { from: 0, to: each(64, 24, 8, 2, 1) }
  frame = rect_of(Outline { columns, rows: Span { from: each(0, 10, 15), to: 20 } })
  camera = Camera(frame, viewport)
  (low, high) = (camera.to_screen(frame.low), camera.to_screen(frame.high))
  expect 0.0 < low.x < high.x < viewport.x and 0.0 < high.y < low.y < viewport.y
  expect camera.to_table(high).distance_to(frame.high) < 0.001
}
