import ../rules/tune { compose }

test "each note lies on its own voice's route" {
  seed = each(1..=5)
  panels = glaze(seed, compose(seed))
  for note in compose(seed).notes {
    panel = panels.first_where(other => other.outline.has(note.home)) else panic("no panel")
    expect panel.lines.any(
      line => line.voice == note.voice and line.points.has(center_of(note.home))
    )
  }
}

test "a seed always gives the same landscape, and another seed gives another" {
  expect glaze(1, compose(1)) == glaze(1, compose(1))
  expect glaze(1, compose(1)) != glaze(2, compose(1))
}

test "a map has a few towns, with different names" {
  seed = each(1..=5)
  names = glaze(seed, compose(seed)).filter_map(panel => panel.town?.name)
  expect names.size >= 3 and Set.of(names).size == names.size
}
