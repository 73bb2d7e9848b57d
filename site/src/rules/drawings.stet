// The roads that have been drawn since the page was loaded.
import ./link { Link }
import ./road { Road }
import ./show { MapNumber }
import ./tune { as_drawing, composed_road }

pub type Drawings {
  // The latest drawing on each map that has one, which it has again whenever it blows in.
  pub readonly latest: Map<MapNumber, Road> = Map(),
  // The maps whose roads have been changed, and will be laid as soon as they're here and flat.
  unlaid: Set<MapNumber> = Set(),
}

pub fn Drawings.new() -> Drawings { Drawings {} }

pub fn Drawings.draw(edit self, number: MapNumber, road: Road) {
  claim @unlaid_road(number) == road

  @unlaid.add(number)
  if as_drawing(number, road) is none {
    @latest.swap_remove(number)
  } else {
    @latest[number] = road
  }
}

// The road that's waiting to be laid on this map, if one is.
pub fn Drawings.unlaid_road(self, number: MapNumber) -> Road? {
  if not @unlaid.has(number) { return none }
  @latest.get(number) else composed_road(number)
}

pub fn Drawings.mark_as_laid(edit self, number: MapNumber) { @unlaid.swap_remove(number) }

// A link may be older than its map's latest drawing. It opens as it says, with no road laid over
// it, but doesn't take that drawing's place.
pub fn Drawings.open(edit self, link: Link) {
  @unlaid.clear()
  if link.drawing is some(road) and not @latest.has(link.number) { @latest[link.number] = road }
}
