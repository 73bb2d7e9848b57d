// Which folds there are to choose from. A road map only folds between its panels, until it's one
// panel wide. After that it can still be crammed in half, down to a single column.
import ./folding { Axis, Fold, Outline, Side, panel_columns, panel_rows, table_columns }

pub fn folds_of(outline: Outline, axis: Axis, flap: Side) -> List<Fold> {
  claim every fold in result { can_take(outline, fold) }

  List
    .filled_by(table_columns, crease => Fold { axis, crease, flap })
    .filter(fold => can_take(outline, fold))
}

pub fn can_take(outline: Outline, fold: Fold) -> Bool {
  claim if result { outline.allows(fold) }

  columns = outline.columns
  is_creased = match fold.axis {
    :upright => fold.crease % panel_rows == 0
    :sideways if columns.size() > panel_columns => fold.crease % panel_columns == 0
    :sideways => 2 * fold.crease == columns.from + columns.to
  }

  is_creased and outline.allows(fold)
}

pub fn panel_count(outline: Outline) -> Int {
  outline.columns.size().ceil_div(panel_columns) * (outline.rows.size() / panel_rows)
}

// How far the flap stops short of the far edge. It's negative if the flap overhangs.
pub fn shortfall(outline: Outline, fold: Fold) -> Int {
  span = outline.along(fold.axis)
  low_minus_high = (fold.crease - span.from) - (span.to - fold.crease)
  if fold.flap == :high { low_minus_high } else { -low_minus_high }
}

// The fold that comes nearest to halving the map without overhanging it.
pub fn neatest(outline: Outline, axis: Axis, flap: Side) -> Fold? {
  claim if result is some(chosen) { can_take(outline, chosen) }

  folds_of(outline, axis, flap)
    .filter(fold => shortfall(outline, fold) >= 0)
    .min_by(fold => shortfall(outline, fold))
}

// The fold whose flap is this many panels across.
pub fn of_panels(outline: Outline, axis: Axis, flap: Side, count: Int) -> Fold? {
  span = outline.along(axis)
  reach = count * (if axis == :sideways { panel_columns } else { panel_rows })
  crease = if flap == :low { span.from + reach } else { span.to - reach }
  folds_of(outline, axis, flap).first_where(fold => fold.crease == crease)
}

// A fold that misses the middle. There has to be room on the table for the wind to reverse it.
pub fn botched(outline: Outline, axis: Axis, flap: Side) -> Fold? {
  claim if result is some(chosen) { can_take(outline, chosen) }

  folds_of(outline, axis, flap)
    .first_where(fold => shortfall(outline, fold) > 0 and outline.allows(fold.reversed()))
}

// One of the creases that a gust has ripped open, folded the wrong way, along `axis` if possible.
// If the table has no room for any of them, the wind folds the map in half instead.
pub fn wrong_way(outline: Outline, ripped: [Fold], axis: Axis) -> Fold? {
  claim if result is some(chosen) { can_take(outline, chosen) }

  var reversed = List<Fold>()
  for at, fold in ripped {
    // A crease in an overhanging flap can lie just where an earlier one did, which mustn't be shut
    // the same way again.
    slap = fold.reversed()
    if can_take(outline, slap) and not ripped[..at].has(slap) { reversed.push(slap) }
  }

  if reversed.min_by(fold => fold.axis != axis) is some(fold) { return fold }
  match ripped.first() {
    some(fold) => neatest(outline, fold.axis, fold.flap.other())
    none => neatest(outline, axis, :low)
  }
}
