import ../glass/geometry { center_of, rect_of }
import ../rules/acts { Folding, Opening }
import ../rules/folding { whole_table }

const cell = Cell { column: 50, row: 17 }

fn camera() -> Camera { Camera(rect_of(whole_table), point(1280.0, 560.0)) }

fn is_drawn_over(act: Act, progress: F64, target: Cell) -> Bool {
  pose = Pose { camera: camera(), flap: flap_during(act, progress) }
  drawn = pose.project(center_of(cell), is_lifted: pose.lifts(cell))
  drawn.distance_to(camera().to_screen(center_of(target))) < 0.001
}

test "a flap carries a note between the cells where it sounds" (
  folding: Folding,
  opening: Opening,
) {
  fold = each(
    Fold { axis: :sideways, crease: 32, flap: :high },
    Fold { axis: :upright, crease: 15, flap: :high },
  )
  expect is_drawn_over(:fold(fold, folding), 0.0, cell)
  expect is_drawn_over(:fold(fold, folding), 1.0, fold.carry(cell))
  expect is_drawn_over(:unfold(fold, opening), 0.0, fold.carry(cell))
  expect is_drawn_over(:unfold(fold, opening), 1.0, cell)
}

test "the pointer finds the cell that's drawn under it, even near its corner on a rippling map" {
  pose = Pose { camera: camera(), ripple_phase: F64(each(0..6)), ripple_height: 3.5 }
  for column in 0..64 {
    for row in 0..20 {
      seen = pose.project(center_of(Cell { column, row }) + point(9.0, -14.0))
      expect pose.cell_under(seen) == Cell { column, row }
    }
  }
}
