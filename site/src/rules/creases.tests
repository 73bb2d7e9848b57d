import ./folding { Span, whole_table }

fn strip(from: Int, to: Int) -> Outline {
  Outline { columns: Span { from, to }, rows: Span { from: 0, to: 5 } }
}

fn sideways(crease: Int, flap: Side) -> Fold { Fold { axis: :sideways, crease, flap } }

test "the neatest fold of three panels brings one of them over" {
  expect neatest(strip(0, 24), :sideways, :high) == sideways(16, :high)
  expect neatest(strip(0, 24), :sideways, :low) == sideways(8, :low)
}

test "one panel can be crammed down to one column, and no further" {
  expect neatest(strip(8, 16), :sideways, :high) == sideways(12, :high)
  expect neatest(strip(8, 10), :sideways, :low) == sideways(9, :low)
  expect neatest(strip(8, 9), :sideways, :low) is none
  expect neatest(strip(8, 16), :upright, :high) is none
}

test "a botched fold misses the middle, which two panels can't" {
  expect botched(strip(0, 32), :sideways, :high) == sideways(24, :high)
  expect botched(strip(0, 16), :sideways, :high) is none
}

test "the wind reverses a crease that it ripped, along the axis that it's asked for" {
  down = Fold { axis: :upright, crease: 10, flap: :high }
  ripped = [sideways(32, :high), down]
  expect wrong_way(whole_table, ripped, :upright) == Fold { ..down, flap: :low }
  expect wrong_way(whole_table, ripped, :sideways) == sideways(32, :low)
}

test "the wind folds the map in half if no ripped crease can be reversed" {
  expect wrong_way(whole_table, [sideways(56, :high)], :upright) == sideways(32, :low)
  expect wrong_way(whole_table, [], :sideways) == sideways(32, :low)
}

test "the wind doesn't shut a crease just as it was" {
  ripped = [sideways(40, :high), sideways(24, :low), sideways(40, :low)]
  expect wrong_way(whole_table, ripped, :sideways) == sideways(32, :low)
}
