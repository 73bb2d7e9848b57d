// What the buttons and the keys do. One table feeds them both, and the help sheet too.
import widgets/shortcuts
import ./playback
import ./rules/creases
import ./rules/director { Request, can_grant }
import ./rules/folding { Axis, Side }

pub table Command | label: Str          | keys: Str | request: Request? {
  play            | "Play or pause"     | "p"       | none
  fold_left       | "Fold to the left"  | "left"    | :halve(:sideways, :high)
  fold_right      | "Fold to the right" | "right"   | :halve(:sideways, :low)
  fold_down       | "Fold down"         | "down"    | :halve(:upright, :high)
  fold_up         | "Fold up"           | "up"      | :halve(:upright, :low)
  unfold          | "Unfold"            | "u"       | :unfold
  open_flat       | "Open flat"         | "o"       | :open_flat
  gust            | "Gust"              | "g"       | :gust
  next_map        | "Next map"          | "n"       | :next_map
}

pub type Shortcut = command(Command) | fold_panels(Axis, Side, count: Int)

pub const listed_shortcuts = Command.all.map(command => {
  shortcuts.Command { id: Shortcut.command(command), label: command.label, keys: command.keys }
})

pub const all_shortcuts = listed_shortcuts + counted_folds()

// A digit before an arrow chooses the crease, as a drag does.
fn counted_folds() -> List<shortcuts.Command<Shortcut>> {
  var found = List<shortcuts.Command<Shortcut>>()
  for arrow in Command.all {
    some(:halve(axis, flap)) = arrow.request else continue
    for count in 1..=9 {
      id = Shortcut.fold_panels(axis, flap, count)
      found.push(shortcuts.Command { id, label: arrow.label, keys: "{count} {arrow.keys}" })
    }
  }

  found
}

pub fn Command.is_possible(self) -> Bool {
  request = @request else return true
  can_grant(request, playback.settled_sheet)
}

pub fn Command.run(self) {
  if not @is_possible() { return }
  if @request is some(request) { playback.ask(request) } else { playback.toggle() }
}

pub fn Shortcut.run(self) {
  match self {
    :command(command) => command.run()
    :fold_panels(axis, flap, count) => {
      fold = creases.of_panels(playback.settled_sheet.outline(), axis, flap, count) else return
      playback.ask(:fold(fold))
    }
  }
}
