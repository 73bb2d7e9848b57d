// Helpers for the page's tests, which find and click the beads by the pixels of the canvas.
import test_tabs { BrowserTab, TestColor, css }
import ./glass/geometry { Point, center_of, point, rect_of, row_height }
import ./picture/camera { Camera }
import ./rules/beads { Bead }
import ./rules/folding { Cell, Outline, Span }
import ./rules/paper { Paper }
import ./rules/voices { Voice }

// Looks at a map that lies still, once the camera has settled on it.
pub type Eye { pub readonly tab: BrowserTab, outline: Outline, camera: Camera }

pub fn Eye.new(tab: BrowserTab, paper: Paper) -> Eye {
  outline = Outline { columns: span_of(paper.columns), rows: span_of(paper.rows) }
  canvas = tab.bounding_box(css("canvas"))
  Eye { tab, outline, camera: Camera(rect_of(outline), point(canvas.width, canvas.height)) }
}

fn span_of(places: [Int]) -> Span {
  sorted = places.sorted()
  Span { from: sorted[0], to: sorted[sorted.size - 1] + 1 }
}

// Where the middle of a cell is on the canvas.
pub fn Eye.pixel_of(self, cell: Cell) -> Point { @camera.to_screen(center_of(cell)) }

// Presses on the first of these columns and rows, and lets go on the last.
pub fn Eye.press_through(self, stops: [(Int, Int)]) {
  for i, (column, row) in stops {
    at = @pixel_of(Cell { column, row })
    @tab.point_at(css("canvas"), at.x, at.y)
    if i == 0 { @tab.pointer_down() }
  }

  @tab.pointer_up()
}

pub fn Eye.click(self, column: Int, row: Int) { @press_through([(column, row)]) }

pub fn Eye.is_lit(self, cell: Cell) -> Bool {
  color = @color_near(cell, Point {})
  min(color.r, min(color.g, color.b)) > 240
}

pub fn Eye.voice_in_middle(self, cell: Cell) -> Voice? { @voice_near(cell, Point {}) }

// Beads that share a cell are set one inside another, so this looks outward from each middle. A
// diamond shows straight below what's inside it, and a square shows in its corner.
pub fn Eye.unlit_beads(self) -> List<Bead> {
  reach = (0.5 * row_height * @camera.scale.y).to_int_clamped()
  var found = List<Bead>()
  for column in @outline.columns.from..@outline.columns.to {
    for row in @outline.rows.from..@outline.rows.to {
      cell = Cell { column, row }
      if @voice_in_middle(cell) is none { continue }
      for direction in [point(0.0, 1.0), point(0.7, 0.7)] {
        for distance in 0..reach by 2 {
          voice = @voice_near(cell, direction * F64(distance)) else continue
          found.push_unique(Bead { voice, cell })
        }
      }
    }
  }

  found
}

// In pixels, for a bead that has its cell to itself.
pub fn Eye.width_of(self, bead: Bead) -> Int {
  [-1.0, 1.0].sum(direction => {
    var reach = 0
    while @voice_near(bead.cell, point(direction * F64(reach), 0.0)) == bead.voice { reach += 1 }
    reach
  })
}

table unlit_color(voice: Voice) -> (Int, Int, Int) {
  :road    => (246, 44, 67)
  :river   => (0, 191, 224)
  :railway => (247, 152, 0)
}

fn Eye.voice_near(self, cell: Cell, offset: Point) -> Voice? {
  seen = @color_near(cell, offset)
  Voice.all.first_where(voice => {
    (r, g, b) = unlit_color(voice)
    (r - seen.r).abs() + (g - seen.g).abs() + (b - seen.b).abs() <= 12
  })
}

fn Eye.color_near(self, cell: Cell, offset: Point) -> TestColor {
  at = @pixel_of(cell) + offset
  @tab.color_at(css("canvas"), at.x, at.y)
}
