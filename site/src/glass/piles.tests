import ../rules/folding { Fold }
import ../rules/show { Show }
import ../rules/tune { compose }
import ./geometry { center_of }

// Each way that a map lies in the course of its story, up to the last chord.
fn sheets(number: Int) -> List<Sheet> {
  var show = Show(number), found = List<Sheet>()
  while show.act != :lift_corner {
    found.push_unique(show.sheet)
    show.advance()
  }

  found
}

fn piles_of(panels: [Panel], sheet: Sheet) -> List<Pile> {
  pile_up(panels, sheet, min(sheet.outline().columns.size(), 8))
}

fn area(corners: [Point]) -> F64 {
  var twice = 0.0
  for i, a in corners {
    b = corners[(i + 1) % corners.size]
    twice += a.x * b.y - b.x * a.y
  }

  twice / 2.0
}

test "however the glass is folded, each note's route runs through the cell where it sounds" {
  number = each(1, 2)
  panels = landscape.glaze(number, compose(number))
  for sheet in sheets(number) {
    piles = piles_of(panels, sheet)
    for note in sheet.notes {
      cell = sheet.place(note.home)
      here = piles.first_where(other => other.outline.has(cell)) else panic("no glass is there")
      expect here.traces.any(trace => {
        trace.line.voice == note.voice and trace.line.points.has(center_of(cell))
      })
    }
  }
}

test "the shards cover each pile, and the piles hold all of the glass" {
  panels = landscape.glaze(1, compose(1))
  for sheet in sheets(1) {
    piles = piles_of(panels, sheet)
    for one in piles {
      expect one.shards
        .sum(shard => area(shard.corners))
        .is_near(area(rect_of(one.outline).corners()), 0.01)
    }

    expect piles.sum(one => one.depth * one.outline.columns.size() * 5) == 64 * 20
  }
}

test "a town on a flap reads backwards, from the top layer" {
  panels = landscape.glaze(1, compose(1))
  town = panels.filter_map(panel => panel.town).max_by(other => other.at.x) else panic("no town")
  var sheet = Sheet([])
  sheet.fold(Fold { axis: :sideways, crease: 32, flap: :high })
  at = point(1280.0 - town.at.x, town.label_at().y)
  expect piles_of(panels, sheet)
    .flat_map(one => one.labels)
    .has(Label { text: town.name, at, facing: point(-1.0, 1.0), under: 0 })
}
