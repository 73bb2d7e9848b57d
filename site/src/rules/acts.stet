// The things that can happen to the map. Their lengths are in ticks, and a tick is the time that
// the music takes to cross one column.
import ./folding { Fold }
import ./voices { Accompaniment }

pub table Folding | ticks: Int {
  neat            | 6
  botched         | 8
  slapped         | 2
  crammed         | 2
}

// A gust's three rips are told apart, because the trombone slides lower with each.
pub table Opening | ticks: Int {
  by_hand         | 4
  first_rip       | 3
  second_rip      | 3
  last_rip        | 8
  sprung          | 2
}

// Notes sound only in `play` and `chord`. The band stops while any of the map is in the air, since
// a note in the air is over no one column or row.
pub type Act =
  | play(loops: Int)
  | chord
  | fold(Fold, Folding)
  | unfold(Fold, Opening)
  | join(Accompaniment)
  | lift_corner
  | blow_away
  | blow_in

pub fn Act.ticks(self, loop_length: Int) -> Int {
  match self {
    :play(loops) => loops * loop_length
    :fold(_, folding) => folding.ticks
    :unfold(_, opening) => opening.ticks
    :join(_) | :blow_away | :blow_in => 4
    :chord | :lift_corner => 16
  }
}

pub fn Act.moves_the_map(self) -> Bool {
  self is :fold(_, _) | :unfold(_, _) | :blow_away | :blow_in
}
