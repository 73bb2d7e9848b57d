// The page's state while Draw is on.
import ./playback
import ./rules/folding { Cell, whole_table }
import ./rules/road { Road }
import ./rules/scale
import ./rules/sketch { Sketch }

pub var draft: Sketch? = none

// The cell under the pointer, unless the cursor has been used since.
pub var pointed: Cell? = none

pub live is_on = @draft is not none
pub live pitch_name = @draft.map(it => name_at(@pointed else it.cursor))

// The map to draw on is here, and lies flat.
pub live is_ready = @draft?.number == playback.shown.number
  and playback.shown.sheet.is_flat()
  and not playback.shown.act.moves_the_map()

fn name_at(cell: Cell) -> Text {
  scale.name_of(scale.pitch_of(cell.row, playback.shown.tune.transposition))
}

pub fn toggle() {
  if @is_on { return stop() }
  playback.ask(:open_flat)
  (number, road) = playback.player.settled_road()
  @draft = Sketch(number, road)
}

pub fn stop() {
  @draft = none
  @pointed = none
}

pub fn point_at(cell: Cell?) {
  @pointed = if cell is some(it) and whole_table.has(it) { it } else { none }
}

pub fn move_cursor(columns: Int, rows: Int) {
  @pointed = none
  if edit @draft is some(it) { it.move_cursor(columns, rows) }
}

pub type Mark = click(Cell) | begin_drag(Cell) | drag_to(Cell) | replace_road(Road) | undo

pub fn make(mark: Mark) {
  var changed = @draft else return
  match mark {
    :click(cell) => changed.click(cell)
    :begin_drag(cell) => changed.begin_drag(cell)
    :drag_to(cell) => changed.drag_to(cell)
    :replace_road(road) => changed.replace_road(road)
    :undo => changed.undo()
  }

  playback.redraw(changed.number, changed.road)
  @draft = changed
}
