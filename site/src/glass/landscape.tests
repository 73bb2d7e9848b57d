import ../rules/meddling { scribble }
import ../rules/tune { arrange, compose }

test "each note lies on its own voice's route" {
  seed = each(1..=5)
  panels = glaze(seed, compose(seed))
  for note in compose(seed).notes {
    panel = panels.first_where(other => other.outline.has(note.home)) else panic("no panel")
    expect panel.lines.any(
      line => line.voice == note.voice and line.points.has(center_of(note.home))
    )
  }
}

test "a seed always gives the same landscape, and another seed gives another" {
  expect glaze(1, compose(1)) == glaze(1, compose(1))
  expect glaze(1, compose(1)) != glaze(2, compose(1))
}

test "a map has a few towns, with different names" {
  seed = each(1..=5)
  names = glaze(seed, compose(seed)).filter_map(panel => panel.town?.name)
  expect names.size >= 3 and Set.of(names).size == names.size
}

test "a church is well clear of its label, and both are inside their panel" {
  seed = each(1..=5)
  for panel in glaze(seed, compose(seed)) {
    town = panel.town else continue
    Rect { low, high } = rect_of(panel.outline)
    label_top = town.label_at().y + label_height / 2.0
    expect low.y < label_top - label_height
    expect town.church().flatten().all(at => label_top + 6.0 < at.y < high.y)
  }
}

test "a drawn road runs through its notes without turning back, and moves nothing else" {
  drawn = scribble(each(0..10))
  before = glaze(314, compose(314))
  var panels = copy before
  reroute(edit panels, arrange(314, drawn))
  stretches = panels.flat_map(panel => panel.lines.filter(line => line.voice == :road))
  expect stretches.is_empty() == drawn.notes().is_empty()
  expect drawn.notes().all(note => stretches.any(line => line.points.has(center_of(note.home))))
  expect stretches.all(line => line.points == line.points.sorted_by(at => at.x))
  expect panels.map(without_road) == before.map(without_road)
}

fn without_road(panel: Panel) -> Panel {
  Panel { ..panel, lines: panel.lines.filter(line => line.voice != :road) }
}
