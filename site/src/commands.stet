// What the buttons and the keys do. One table feeds them both, and the help sheet too.
import widgets/shortcuts
import ./drawing { Mark }
import ./playback
import ./rules/creases
import ./rules/director { Request, can_grant }
import ./rules/folding { Axis, Side }
import ./rules/road { Road }
import ./rules/tune { composed_road }
import ./rules/voices { Accompaniment }

pub table Command | label: Str          | keys: Str | request: Request? {
  play            | "Play or pause"     | "p"       | none
  fold_left       | "Fold to the left"  | "left"    | :halve(:sideways, :high)
  fold_right      | "Fold to the right" | "right"   | :halve(:sideways, :low)
  fold_down       | "Fold down"         | "down"    | :halve(:upright, :high)
  fold_up         | "Fold up"           | "up"      | :halve(:upright, :low)
  unfold          | "Unfold"            | "u"       | :unfold
  open_flat       | "Open flat"         | "o"       | :open_flat
  gust            | "Gust"              | "g"       | :gust
  next_map        | "Next map"          | "n"       | :next_map
}

pub table Switch | label: Str | keys: Str | voice: Accompaniment {
  river          | "River"    | "r"       | :river
  railway        | "Railway"  | "t"       | :railway
}

// All but the first of these need Draw to be on.
pub table Tool | label: Str             | keys: Str {
  draw         | "Draw"                 | "d"
  left         | "Cursor left"          | "left"
  right        | "Cursor right"         | "right"
  down         | "Cursor down"          | "down"
  up           | "Cursor up"            | "up"
  bead         | "Put or remove a note" | "b"
  undo         | "Undo"                 | "z"
  clear        | "Clear road"           | ""
  restore      | "Restore road"         | ""
}

pub type Shortcut =
  | command(Command)
  | switch(Switch)
  | tool(Tool)
  | fold_panels(Axis, Side, count: Int)

const command_shortcuts = Command.all.map(command => {
  shortcuts.Command { id: Shortcut.command(command), label: command.label, keys: command.keys }
})

const switch_shortcuts = Switch.all.map(switch => {
  shortcuts.Command {
    id: Shortcut.switch(switch),
    label: "{switch.label} on or off",
    keys: switch.keys,
  }
})

pub const listed_shortcuts = command_shortcuts + switch_shortcuts

pub const tool_shortcuts = Tool.all.map(tool => {
  shortcuts.Command { id: Shortcut.tool(tool), label: tool.label, keys: tool.keys }
})

// The arrows go to whichever shortcut comes first.
const folding_shortcuts = listed_shortcuts + counted_folds() + tool_shortcuts
const drawing_shortcuts = tool_shortcuts + listed_shortcuts

pub live all_shortcuts = if drawing.is_on { drawing_shortcuts } else { folding_shortcuts }

// A digit before an arrow chooses the crease, as a drag does.
fn counted_folds() -> List<shortcuts.Command<Shortcut>> {
  var found = List<shortcuts.Command<Shortcut>>()
  for arrow in Command.all {
    some(:halve(axis, flap)) = arrow.request else continue
    for count in 1..=9 {
      id = Shortcut.fold_panels(axis, flap, count)
      found.push(shortcuts.Command { id, label: arrow.label, keys: "{count} {arrow.keys}" })
    }
  }

  found
}

pub fn Command.is_possible(self) -> Bool {
  request = @request else return true
  can_grant(request, playback.settled_sheet)
}

pub fn Command.run(self) {
  if not @is_possible() { return }
  if @request is some(request) { playback.ask(request) } else { playback.toggle() }
}

pub fn Switch.is_on(self) -> Bool { playback.player.is_switched_on(@voice) }
pub fn Switch.run(self) { playback.switch(@voice, not @is_on()) }

// What this would do to the road, if anything.
pub fn Tool.mark(self) -> Mark? {
  draft = try drawing.draft
  road = match self {
    :bead => return :click(draft.cursor)
    :undo if draft.can_undo() => return :undo
    :clear => Road.empty()
    :restore => composed_road(draft.number)
    else => return none
  }

  if road == draft.road { none } else { :replace_road(road) }
}

pub fn Tool.run(self) {
  if self == :bead { drawing.point_at(none) }
  match self {
    :draw => drawing.toggle()
    :left => drawing.move_cursor(-1, 0)
    :right => drawing.move_cursor(1, 0)
    :down => drawing.move_cursor(0, -1)
    :up => drawing.move_cursor(0, 1)
    :bead | :undo | :clear | :restore => if @mark() is some(mark) { drawing.make(mark) }
  }
}

pub fn Shortcut.run(self) {
  match self {
    :command(command) => command.run()
    :switch(switch) => switch.run()
    :tool(tool) => tool.run()
    :fold_panels(axis, flap, count) => {
      fold = creases.of_panels(playback.settled_sheet.outline(), axis, flap, count) else return
      playback.ask(:fold(fold))
    }
  }
}
