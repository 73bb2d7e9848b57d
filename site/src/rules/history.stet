// Which links the browser's address and history should hold.
import ./link { Link }
import ./player { Player }
import ./show { MapNumber, Show }

pub fn link_shown(player: Player) -> Link { link_to(player.current.show, player.is_self_playing()) }

// While the hands have a map, its voices and folds are their own.
fn link_to(show: Show, is_self_playing: Bool) -> Link {
  if is_self_playing { Link(show.number, drawing: show.drawing) } else { Link.to(show) }
}

pub fn map_being_left(player: Player) -> MapNumber? {
  if player.latest.show.is_being_left() { player.latest.show.number } else { none }
}

// The drawing on the map that's being left, if it has one. If the map was opened from an older
// link, its latest drawing comes first, since there may be no other way back to that.
pub fn links_left_behind(player: Player) -> List<Link> {
  number = map_being_left(player) else return []
  var parting = player.latest.show.parting(), links = List<Link>()
  if player.drawings.unlaid_road(number) is some(road) { parting.redraw(road) }
  latest = Link(number, drawing: copy player.drawings.latest.get(number))
  if latest.drawing is not none and latest.drawing != parting.drawing { links.push(latest) }
  if parting.drawing is not none { links.push(link_to(parting, player.is_self_playing())) }
  links
}
