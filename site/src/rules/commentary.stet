// Says in words what's happening to the map, and what that does to the music.
import ./acts { Folding, Opening }
import ./folding { Axis, Side }
import ./sheet { Sheet }
import ./show { Show }
import ./voices { Accompaniment }

pub fn caption(show: Show) -> Str {
  if show.act == :chord { return "There. Every note of it, in one fat chord." }
  if show.last_switched is some(voice) { return switch_caption(voice, show.sheet.has_voice(voice)) }
  match show.last_event {
    :fold(fold, folding) => fold_caption(folding, fold.axis, fold.flap)
    :unfold(_, opening) => unfold_caption(opening, show.sheet.is_flat())
    :join(:river) => "A river blows in, and is folded with the rest."
    :join(:railway) => "And now, of course, the railway."
    :join(:road) => panic("the road is no accompaniment")
    :lift_corner => "A corner begins to lift."
    :blow_away => "Oh well. There's another in the glovebox."
    :blow_in if not show.sheet.is_flat() or show.sheet.voices() != :neither =>
      "Just as it was left."
    :blow_in | :play(_) | :chord => "First, the road."
  }
}

table fold_caption(folding: Folding, axis: Axis, flap: Side) -> Str {
  :neat    | :sideways | _     => "Sideways. Half the tune runs backwards over the rest."
  :neat    | :upright  | :high => "Top to bottom. The high notes turn over toward the bass."
  :neat    | :upright  | :low  => "Bottom to top. The low notes turn over toward the treble."
  :botched | :sideways | _     => "That wasn't the middle. Some of it runs backwards, anyway."
  :botched | :upright  | _     => "Close enough. Some of it is upside down."
  :slapped | :sideways | _     => "Slapped shut the wrong way, and back to front."
  :slapped | :upright  | :low  => "Slapped shut the wrong way, up toward the treble."
  :slapped | :upright  | :high => "Slapped shut the wrong way, down toward the bass."
  :crammed | _         | _     => "There's no crease there. Cram it in."
}

table unfold_caption(opening: Opening, is_flat: Bool) -> Str {
  :first_rip or :second_rip or :last_rip | _     => "A gust!"
  _                                      | true  => "Flat again, and every note is back where it began."
  :by_hand                               | false => "No, that's not how it came."
  :sprung                                | false => "Out it all comes."
}

table switch_caption(voice: Accompaniment, is_on: Bool) -> Str {
  :river   | true  => "The river joins in."
  :river   | false => "The river runs dry."
  :railway | true  => "The railway joins in."
  :railway | false => "The railway is closed."
  :road    | _     => panic("the road is no accompaniment")
}

pub fn loop_length(sheet: Sheet) -> Text {
  columns = sheet.outline().columns.size()
  if columns == 1 { "1 chord" } else { (columns / 2).with_noun("beat", "beats") }
}
