// What a listener might do, for the tests that generate it.
import random
import ./director { Request }
import ./folding { Axis, Fold, Side }
import ./road { Road }
import ./show { Show }
import ./voices { Accompaniment }

// Unlike a generated Request, a drag always names a crease between panels, so it's often granted.
pub type Move =
  | halve(Axis, Side)
  | drag(Axis, panels: u8, Side)
  | unfold
  | open_flat
  | gust
  | next_map
  | give_back
  | switch(Accompaniment, is_on: Bool)

// Each move is followed by a pause of so many ticks.
pub type Pause = Int where 0 <= it <= 20
pub type Meddling = List<(Move, Pause)> where it.size <= 16

// Giving the map back to the hands is no request, and nor is a switch.
pub fn Move.request(self) -> Request? {
  match self {
    :halve(axis, flap) => :halve(axis, flap)
    :drag(axis, panels, flap) => {
      crease = if axis == :sideways { 8 * (1 + panels % 7) } else { 5 * (1 + panels % 3) }
      :fold(Fold { axis, crease, flap })
    }
    :unfold => :unfold
    :open_flat => :open_flat
    :gust => :gust
    :next_map => :next_map
    :give_back | :switch(_, _) => none
  }
}

// A switch is made at once here, even while the map moves. It's the player that has it wait.
pub fn make_move(edit show: Show, move: Move) {
  if move.request() is some(request) { return show.ask(request) }
  show.set_self_playing(move == :give_back)
  if move is :switch(voice, is_on) { show.switch(voice, is_on) }
}

// A road to draw, which may be empty, full or anything between.
pub fn scribble(seed: Int) -> Road {
  var rng = random.new(seed), road = Road.empty()
  for edit row in road.rows {
    if rng.below(4) < seed % 5 { row = rng.below(20) }
  }

  road
}
