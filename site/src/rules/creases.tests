import ./folding { Span, whole_table }
import ./paper { Paper }

fn strip(from: Int, to: Int) -> Outline {
  Outline { columns: Span { from, to }, rows: Span { from: 0, to: 5 } }
}

fn sideways(crease: Int, flap: Side) -> Fold { Fold { axis: :sideways, crease, flap } }

test "the neatest fold of three panels brings one of them over" {
  expect neatest(strip(0, 24), :sideways, :high) == sideways(16, :high)
  expect neatest(strip(0, 24), :sideways, :low) == sideways(8, :low)
}

test "one panel can be crammed down to one column, and no further" {
  expect neatest(strip(8, 16), :sideways, :high) == sideways(12, :high)
  expect neatest(strip(8, 10), :sideways, :low) == sideways(9, :low)
  expect neatest(strip(8, 9), :sideways, :low) is none
  expect neatest(strip(8, 16), :upright, :high) is none
}

test "a flap of so many panels has to leave some of the map, and land on the table" {
  expect of_panels(strip(8, 32), :sideways, :high, 2) == sideways(16, :high)
  expect of_panels(strip(8, 32), :sideways, :high, 3) is none
  expect of_panels(strip(0, 24), :sideways, :high, 2) is none
}

test "a botched fold misses the middle, which two panels can't" {
  expect botched(strip(0, 32), :sideways, :high) == sideways(24, :high)
  expect botched(strip(0, 16), :sideways, :high) is none
}

test "the wind reverses a crease that it ripped, along the axis that it's asked for" {
  down = Fold { axis: :upright, crease: 10, flap: :high }
  ripped = [sideways(32, :high), down]
  expect wrong_way(whole_table, ripped, :upright) == Fold { ..down, flap: :low }
  expect wrong_way(whole_table, ripped, :sideways) == sideways(32, :low)
}

test "the wind folds the map in half if no ripped crease can be reversed" {
  expect wrong_way(whole_table, [sideways(56, :high)], :upright) == sideways(32, :low)
  expect wrong_way(whole_table, [], :sideways) == sideways(32, :low)
}

test "the wind doesn't shut a crease just as it was" {
  ripped = [sideways(40, :high), sideways(24, :low), sideways(40, :low)]
  expect wrong_way(whole_table, ripped, :sideways) == sideways(32, :low)
}

// Where a fold bends the paper, as pairs of neighbors on the flat map: one lifted, and one left.
fn bends(paper: Paper, fold: Fold) -> List<(Int, Int)> {
  places = if fold.axis == :sideways { paper.columns } else { paper.rows }
  is_lifted = places.map(at => (at < fold.crease) == (fold.flap == :low))
  var found = List<(Int, Int)>()
  for i in 1..places.size {
    if is_lifted[i] and not is_lifted[i - 1] { found.push((i, i - 1)) }
    if is_lifted[i - 1] and not is_lifted[i] { found.push((i - 1, i)) }
  }

  found
}

// A fold, and the map as it lay before.
data Step { fold: Fold, outline: Outline, paper: Paper }

fn expect_a_wrong_way(ripped: [Step], axis: Axis) {
  Step { outline, paper, .. } = ripped[0]
  slap = wrong_way(outline, ripped.map(step => step.fold), axis) else panic("there was no slap")
  is_reversal = ripped.any(step => {
    bends(paper, slap).all(((lifted, left)) => bends(step.paper, step.fold).has((left, lifted)))
  })

  expect is_reversal or slap == neatest(outline, axis, slap.flap)
  expect can_take(outline, slap) and slap != ripped[0].fold
}

fn try_every_gust(edit steps: List<Step>, outline: Outline, paper: Paper, axis: Axis) {
  for fold in Side.all.flat_map(flap => folds_of(outline, axis, flap)) {
    steps.push(Step { fold, outline, paper })
    expect_a_wrong_way(steps.last_items(3), axis)
    try_every_gust(edit steps, outline.after(fold), paper.folded(fold), axis)
    steps.pop()
  }
}

test "after any folds along one axis, a slap reverses a ripped crease of the paper, or halves it" {
  set_time_limit(120s)
  var steps = List<Step>()
  try_every_gust(edit steps, whole_table, Paper {}, each(Axis.sideways, :upright))
}
