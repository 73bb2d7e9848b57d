// What the buttons and the keys do. One table feeds them both, and the help sheet too.
import widgets/shortcuts
import ./playback
import ./rules/director { Request, can_grant }

pub table Command | label: Str          | keys: Str | request: Request? {
  play            | "Play or pause"     | "p"       | none
  fold_left       | "Fold to the left"  | "left"    | :halve(:sideways, :high)
  fold_right      | "Fold to the right" | "right"   | :halve(:sideways, :low)
  fold_down       | "Fold down"         | "down"    | :halve(:upright, :high)
  fold_up         | "Fold up"           | "up"      | :halve(:upright, :low)
  unfold          | "Unfold"            | "u"       | :unfold
  open_flat       | "Open flat"         | "o"       | :open_flat
  gust            | "Gust"              | "g"       | :gust
  next_map        | "Next map"          | "n"       | :next_map
}

pub const shortcut_list =
  Command.all.map(id => shortcuts.Command { id, label: id.label, keys: id.keys })

pub fn Command.is_possible(self) -> Bool {
  request = @request else return true
  can_grant(request, playback.settled_sheet)
}

pub fn Command.run(self) {
  if not @is_possible() { return }
  if @request is some(request) { playback.ask(request) } else { playback.toggle() }
}
