// Folds the glass. Wherever panels lie on each other, this works out what's seen through them.
import ../rules/folding { Cell, Outline }
import ../rules/sheet { Sheet }
import ./color
import ./geometry { Point, point, rect_of }
import ./landscape { Line, Pane, Panel }

// Only the top few layers add their leading and their hues, or a pile would be all lead.
const visible_layers = 3

// `under` is how many layers lie on top of it.
pub data Trace { line: Line, under: Int }

// A town's name. `facing` has -1 for each axis along which it's mirrored, and otherwise 1.
pub data Label { text: Text, at: Point, facing: Point, under: Int }

pub data Pile {
  outline: Outline,
  depth: Int,
  shards: List<Pane>,
  traces: List<Trace>,
  labels: List<Label>,
}

// A tile of the flat map, with the place where it lies now.
data Layer { home: Outline, lying: Outline, facing: Point = point(1.0, 1.0) }

// `width` is how many columns wide each pile is. No crease may run through one.
pub fn pile_up(panels: [Panel], sheet: Sheet, width: Int) -> List<Pile> {
  layers(sheet, width)
    .group_by(layer => layer.lying)
    .map((outline, stack) => pile(panels, outline, stack))
}

pub fn Pile.corner(self) -> Cell { first_cell(@outline) }

fn first_cell(outline: Outline) -> Cell {
  Cell { column: outline.columns.from, row: outline.rows.from }
}

// These go from the top down. A fold turns its flap over, and lays it on the rest.
fn layers(sheet: Sheet, width: Int) -> List<Layer> {
  tiles = landscape.tiles(width)
  var stack = tiles.map(tile => Layer { home: tile, lying: tile })
  for fold in sheet.folds {
    var flap = stack.filter(layer => fold.lifts(first_cell(layer.lying))).reversed()
    for edit layer in flap {
      landing = fold.carry(first_cell(layer.lying))
      layer.lying = tiles.first_where(tile => tile.has(landing)) else panic("it's off the table")
      if fold.axis == :sideways { layer.facing.x *= -1.0 } else { layer.facing.y *= -1.0 }
    }

    stack = flap + stack.filter(layer => not fold.lifts(first_cell(layer.lying)))
  }

  stack
}

fn Layer.place(self, at: Point) -> Point {
  offset = at - rect_of(@home).center()
  rect_of(@lying).center() + point(offset.x * @facing.x, offset.y * @facing.y)
}

fn Layer.panel(self, panels: [Panel]) -> read Panel {
  corner = first_cell(@home)
  panels.first_where(panel => panel.outline.has(corner)) else panic("the panels cover the map")
}

fn Layer.panes(self, panels: [Panel]) -> List<Pane> {
  var panes = List<Pane>()
  for pane in @panel(panels).panes {
    var corners = geometry.overlap(pane.corners, rect_of(@home).corners()).map(at => @place(at))

    // A mirror turns a shape's corners clockwise.
    if @facing.x != @facing.y { corners.reverse() }
    if not corners.is_empty() { panes.push(Pane { corners, color: pane.color }) }
  }

  panes
}

fn pile(panels: [Panel], outline: Outline, stack: [Layer]) -> Pile {
  var traces = List<Trace>(), labels = List<Label>()
  for under, layer in reverse stack {
    panel = layer.panel(panels)
    for line in panel.lines.flat_map(whole => whole.inside(rect_of(layer.home))) {
      if line.voice is none and under >= visible_layers { continue }
      traces.push(Trace {
        line: Line { ..line, points: line.points.map(at => layer.place(at)) },
        under,
      })
    }

    if panel.town is some(town) and under < visible_layers and layer.home == panel.outline {
      labels.push(Label {
        text: town.name,
        at: layer.place(town.label_at()),
        facing: layer.facing,
        under,
      })
    }
  }

  Pile { outline, depth: stack.size, shards: shards(panels, outline, stack), traces, labels }
}

// Each shard is where one pane from each of the visible layers overlap.
fn shards(panels: [Panel], outline: Outline, stack: [Layer]) -> List<Pane> {
  var pieces: List<(List<Point>, List<color.Color>)> = [(rect_of(outline).corners(), [])]
  for layer in stack.first_items(visible_layers) {
    panes = layer.panes(panels)
    pieces = pieces.flat_map(((corners, colors)) => {
      panes
        .map(pane => (geometry.overlap(pane.corners, corners), colors + [pane.color]))
        .filter(piece => not piece.0.is_empty())
    })
  }

  pieces.map(((corners, colors)) => Pane { corners, color: color.seen_through(colors, stack.size) })
}
