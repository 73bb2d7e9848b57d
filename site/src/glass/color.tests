test "one pane has its own color" {
  expect seen_through([tint(140.0, 60.0, 50.0)], 1).css() == tint(140.0, 60.0, 50.0).css()
}

test "each further layer makes the glass darker, and never grayer" {
  panes = [tint(45.0, 80.0, 60.0), tint(205.0, 70.0, 55.0)]
  depth = each(2..40)
  expect seen_through(panes, depth + 1).lightness < seen_through(panes, depth).lightness
  expect seen_through(panes, depth + 1).saturation >= seen_through(panes, depth).saturation
}
