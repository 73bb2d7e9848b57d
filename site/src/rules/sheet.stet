// A sheet is the notes that are printed on a map, and the folds that have been made in it. Nothing
// else says where a note lies, so the sound and the picture both have to ask here.
import ./creases { can_take }
import ./folding { Cell, Fold, Outline, whole_table }
import ./voices { Voice, Voices, voices_where }

// `home` is where the note lies while the map is flat.
pub data Note { voice: Voice, home: Cell } where whole_table.has(home)

pub type Sheet { pub readonly notes: List<Note>, pub readonly folds: List<Fold> }
  claim can_be_made(@folds)

pub fn Sheet.new(take notes: List<Note>) -> Sheet { Sheet { notes, folds: [] } }

pub fn Sheet.is_flat(self) -> Bool { @folds.is_empty() }
pub fn Sheet.has_voice(self, voice: Voice) -> Bool { @notes.any(note => note.voice == voice) }
pub fn Sheet.voices(self) -> Voices { voices_where(voice => @has_voice(voice)) }
pub fn Sheet.part(self, voice: Voice) -> List<Note> { @notes.filter(note => note.voice == voice) }

pub fn Sheet.outline(self) -> Outline { outline_after(@folds) }

// Where a cell of the flat map lies now.
pub fn Sheet.place(self, home: Cell) -> Cell { place_after(@folds, home) }

// The notes that lie in one column of the table, through every layer.
pub fn Sheet.notes_in(self, column: Int) -> List<Note> {
  @notes.filter(note => @place(note.home).column == column)
}

pub fn Sheet.print(edit self, notes: [Note]) {
  claim @notes == old @notes + notes and @folds == old @folds

  @notes.extend(notes)
}

pub fn Sheet.take_off(edit self, voice: Voice) {
  claim not @has_voice(voice) and @folds == old @folds
  claim every other: Voice { other == voice or @part(other) == (old self).part(other) }

  @notes = @notes.filter(note => note.voice != voice)
}

pub fn Sheet.lay_road(edit self, road: [Note]) {
  proved require every note in road { note.voice == :road }
  claim @part(:road) == road and @folds == old @folds
  claim every voice: Voice { voice == :road or @part(voice) == (old self).part(voice) }
  claim every voice: Voice {
    voice == :road or @has_voice(voice) == (old self).has_voice(voice)
  }

  @notes = with_road(@notes, road)
}

pub fn with_road(notes: [Note], road: [Note]) -> List<Note> {
  proved require every note in road { note.voice == :road }
  claim result.filter(note => note.voice == :road) == road
  claim every voice: Voice {
    voice == :road
      or result.filter(note => note.voice == voice) == notes.filter(note => note.voice == voice)
  }

  road.list() + notes.filter(note => note.voice != :road)
}

pub fn Sheet.fold(edit self, fold: Fold) {
  require @outline().allows(fold)
  claim @notes == old @notes and @folds == old @folds + [fold]
  claim every note in @notes { @place(note.home) == fold.carry((old self).place(note.home)) }

  @folds.push(fold)
}

// Opens the latest fold, if there is one.
pub fn Sheet.unfold(edit self) {
  claim @notes == old @notes
  claim @folds == (old @folds)[..max(old @folds.size - 1, 0)]

  @folds.pop()
}

fn outline_after(folds: [Fold]) -> Outline {
  latest = folds.last() else return whole_table
  outline_after(folds[..folds.size - 1]).after(latest)
}

fn place_after(folds: [Fold], home: Cell) -> Cell {
  latest = folds.last() else return home
  latest.carry(place_after(folds[..folds.size - 1], home))
}

// The fold crosses the map that these folds leave, along a crease, and lands on the table.
pub spec fn fits_after(folds: [Fold], fold: Fold) -> Bool {
  if outline_after(folds) returns outline and can_take(outline, fold) returns is_allowed {
    is_allowed
  }
}

pub spec fn each_fits(folds: [Fold]) -> Bool {
  every made, fold in folds { fits_after(folds[..made], fold) }
}

spec fn can_be_made(folds: [Fold]) -> Bool {
  latest = folds.last() else return true
  earlier = folds[..folds.size - 1]
  can_be_made(earlier) and outline_after(earlier).allows(latest)
}

// However the map is folded, each note is somewhere on it, and the map is on the table.
pub proof fn no_note_falls_off(sheet: Sheet, note: Note) {
  claim sheet.outline().has(sheet.place(note.home)) and sheet.outline().is_on_table()

  stays_inside(sheet.folds, note.home)
}

pub proof fn a_flat_map_is_the_original(sheet: Sheet, note: Note) {
  require sheet.is_flat()
  claim sheet.place(note.home) == note.home and sheet.outline() == whole_table
}

proof fn stays_inside(folds: [Fold], home: Cell) {
  require can_be_made(folds) and whole_table.has(home)
  claim outline_after(folds).has(place_after(folds, home)) and outline_after(folds).is_on_table()

  if folds.size > 0 { stays_inside(folds[..folds.size - 1], home) }
}
