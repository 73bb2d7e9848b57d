// Glazes the flat map for a tune: its panes, the routes that join its notes, and its towns.
import random { Rng }
import ../rules/folding {
  Outline, Span, panel_columns, panel_rows, table_columns, table_rows, whole_table,
}
import ../rules/tune { Tune }
import ../rules/voices { Voice }
import ./color { Color }
import ./geometry { Point, Rect, center_of, middle_of, point, rect_of }
import ./terrain { Terrain, common_terrains }

const region_count = 26
const most_towns = 7

pub data Pane { corners: List<Point>, color: Color }

// A line is a voice's route, or a stroke of paint if it has no voice.
pub data Line { voice: Voice?, points: List<Point> }

pub data Town { name: Text, at: Point }

pub const label_height = 22.0

// A town's church stands above its label, with glass between them.
pub fn Town.label_at(self) -> Point { @at - point(0.0, 9.0) }

fn Town.church(self) -> List<List<Point>> {
  terrain.strokes_of(terrain.town_sign, @at + point(0.0, 21.0))
}

pub data Panel { outline: Outline, panes: List<Pane>, lines: List<Line>, town: Town? }

data Region { center: Point, terrain: Terrain }

// What every panel of a map has to agree on.
data Survey { regions: List<Region>, routes: List<Line>, towns: List<Town> = [] }

pub fn glaze(seed: Int, tune: Tune) -> List<Panel> {
  var rng = random.stream(seed, 2)
  routes = Voice.all.map(voice => route(tune, voice))
  var survey = Survey { regions: regions(edit rng), routes }
  survey.found_towns(edit rng)
  tiles(panel_columns).map(outline => survey.panel(outline, edit rng))
}

// Only the road changes, so that the glass and the towns stay still under someone who's drawing.
pub fn reroute(edit panels: List<Panel>, tune: Tune) {
  road = route(tune, :road)
  for edit panel in panels {
    panel.lines.retain(line => line.voice != :road)
    panel.lines.append(road.inside(rect_of(panel.outline)))
  }
}

// The flat map, cut into pieces that are a panel high and `width` columns wide.
pub fn tiles(width: Int) -> List<Outline> {
  across = table_columns / width
  List.filled_by(across * (table_rows / panel_rows), i => {
    (column, row) = (i % across * width, i / across * panel_rows)
    Outline {
      columns: Span { from: column, to: column + width },
      rows: Span { from: row, to: row + panel_rows },
    }
  })
}

pub fn Line.inside(self, rect: Rect) -> List<Line> {
  geometry.stretches_inside(@points, rect.corners()).map(points => Line { voice: @voice, points })
}

// A route runs through each of its voice's notes, and off both edges of the map.
fn route(tune: Tune, voice: Voice) -> Line {
  var stops = tune.part(voice).map(note => center_of(note.home))
  if stops.is_empty() { return Line { voice, points: [] } }
  corner = rect_of(whole_table).high
  stops.insert(0, point(-10.0, stops[0].y))
  stops.push(point(corner.x + 10.0, stops[stops.size - 1].y))

  // A leap to the top or bottom row would otherwise swing off the glass.
  points = geometry.curve_through(stops).map(at => point(at.x, at.y.clamp(6.0, corner.y - 6.0)))
  Line { voice, points }
}

fn regions(edit rng: Rng) -> List<Region> {
  size = rect_of(whole_table).size()
  List.filled_by(region_count, i => Region {
    center: point(rng.float() * size.x, rng.float() * size.y),
    terrain: common_terrains[i % common_terrains.size],
  })
}

fn Survey.found_towns(edit self, edit rng: Rng) {
  names = terrain.town_names(edit rng)
  var sites = tiles(panel_columns).flat_map(outline => {
    [-35.0, 5.0, 40.0].map(rise => rect_of(outline).center() + point(0.0, rise))
  })

  rng.shuffle(edit sites)

  for at in sites {
    if @terrain_at(at) == :lake { continue }
    has_room = [-40.0, 0.0, 40.0].all(x => is_clear_of(@routes, at + point(x, 8.0), 36.0))
    if has_room
        and @towns.size < most_towns
        and @towns.all(town => town.at.distance_to(at) > 220.0) {
      @towns.push(Town { name: names[@towns.size], at })
    }
  }
}

fn is_clear_of(routes: [Line], at: Point, margin: F64) -> Bool {
  routes.all(line => line.points.all(other => other.distance_to(at) > margin))
}

fn Survey.panel(self, outline: Outline, edit rng: Rng) -> Panel {
  rect = rect_of(outline)
  town = @towns.first_where(other => other.at.distance_to(rect.center()) < 50.0)
  var panes = List<Pane>(), strokes = List<List<Point>>()
  if town is some(here) { strokes = here.church() }
  for corners in cut_panes(rect, edit rng) {
    middle = middle_of(corners)
    country = @terrain_at(middle)
    panes.push(Pane { corners, color: varied(country.color, edit rng) })
    has_room = is_clear_of(@routes, middle, 24.0)
      and @towns.all(other => other.at.distance_to(middle) > 62.0)
    if has_room and rng.chance(0.6) { strokes.append(terrain.strokes_of(country.sign, middle)) }
  }

  lines = strokes.map(points => Line { voice: none, points }) + @routes
  Panel { outline, panes, lines: lines.flat_map(line => line.inside(rect)), town }
}

fn Survey.terrain_at(self, at: Point) -> Terrain {
  nearest = @regions.min_by(region => region.center.distance_to(at)) else panic("a map has regions")
  nearest.terrain
}

// Each pane is the part of the panel that's nearest to one point of a shaken grid.
fn cut_panes(rect: Rect, edit rng: Rng) -> List<List<Point>> {
  (across, up) = (4, 3)
  sites = List.filled_by(across * up, i => {
    x = (F64(i % across) + 0.1 + 0.8 * rng.float()) / F64(across)
    y = (F64(i / across) + 0.1 + 0.8 * rng.float()) / F64(up)
    rect.low + point(x * rect.size().x, y * rect.size().y)
  })

  sites.map(site => {
    var pane = rect.corners()
    for rival in sites {
      if rival != site { pane = geometry.nearer_part(pane, site, rival) }
    }

    pane
  })
}

// No two sheets of glass come out of the kiln alike.
fn varied(base: Color, edit rng: Rng) -> Color {
  Color { ..base, hue: base.hue + 22.0 * (rng.float() - 0.5) }.lighter(13.0 * (rng.float() - 0.5))
}
