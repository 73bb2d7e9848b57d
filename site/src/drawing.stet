// The page's state while Draw is on.
import ./playback
import ./rules/folding { Cell }
import ./rules/road { Road }
import ./rules/scale
import ./rules/sketch { Sketch }

pub var draft: Sketch? = none

pub live is_on = @draft is not none
pub live pitch_name = @draft.map(it => name_at(it.cursor))

fn name_at(cell: Cell) -> Text {
  scale.name_of(scale.pitch_of(cell.row, playback.shown.tune.transposition))
}

pub fn toggle() {
  if @is_on { return stop() }
  playback.ask(:open_flat)
  (number, road) = playback.player.settled_road()
  @draft = Sketch(number, road)
}

pub fn stop() { @draft = none }

pub fn move_cursor(columns: Int, rows: Int) {
  if edit @draft is some(it) { it.move_cursor(columns, rows) }
}

pub type Mark = click(Cell) | replace_road(Road) | undo

pub fn make(mark: Mark) {
  var changed = @draft else return
  match mark {
    :click(cell) => changed.click(cell)
    :replace_road(road) => changed.replace_road(road)
    :undo => changed.undo()
  }

  playback.redraw(changed.number, changed.road)
  @draft = changed
}
