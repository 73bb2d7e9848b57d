// What an address says about a map, and how that's spelled.
import ./creases { can_take }
import ./folding { Axis, Crease, Fold, Side, table_columns }
import ./road { Road, Row }
import ./sheet { Sheet, each_fits }
import ./show { MapNumber, Show }
import ./tune { as_drawing }

// The road is the first voice, the river the second and the railway the third.
pub type VoiceCount = Int where 1 <= it <= 3

pub type Link {
  pub readonly number: MapNumber,
  pub readonly drawing: Road? = none,
  pub readonly voices: VoiceCount = 1,
  pub readonly folds: List<Fold> = [],
}
  // The page could have made these folds, in this order.
  claim each_fits(@folds)

pub fn Link.new(number: MapNumber, drawing: Road? = none, voices: VoiceCount = 1) -> Link {
  Link { number, drawing, voices }
}

pub fn Link.to(shown: Show) -> Link {
  lying = shown.sheet
  voices = if lying.has_voice(:railway) { 3 } else if lying.has_voice(:river) { 2 } else { 1 }
  Link { number: shown.number, drawing: shown.drawing, voices, folds: lying.folds }
}

// The parts of an address that follow `map`.
pub data Query { road: Text? = none, voices: Text? = none, folds: Text? = none }

pub fn Link.address(self) -> Href {
  query = @query()
  var address: Href = "?map={@number}"
  if query.road is some(text) { address = "{address}&road={text}" }
  if query.voices is some(text) { address = "{address}&voices={text}" }
  if query.folds is some(text) { address = "{address}&folds={text}" }
  address
}

pub fn Link.query(self) -> Query {
  Query {
    road: @drawing.map(drawn => write_road(drawn)),
    voices: if @voices == 1 { none } else { "{@voices}" },
    folds: if @folds.is_empty() { none } else { write_folds(@folds) },
  }
}

// This is none if the link is damaged.
pub fn Link.read(number: MapNumber, query: Query) -> Link? {
  var link = Link { number }
  if query.road is some(text) { link.drawing = as_drawing(number, try read_road(text)) }
  if query.voices is some(text) { link.voices = try read_voices(text) }
  if query.folds is some(text) { link.folds = try read_folds(text) }
  link
}

spec fn spells_road(text: [u8], drawn: Road) -> Bool {
  text.size == 64 and every column in 0..64 {
    text[column] == if drawn.rows[column] is some(row) { 'a' + row } else { 'x' }
  }
}

fn write_road(drawn: Road) -> Text {
  claim spells_road(result, drawn)

  var text = ""
  for entry in drawn.rows {
    text.push(if entry is some(row) { u8('a' + row) } else { 'x' })
  }

  text
}

fn read_road(text: [u8]) -> Road? {
  claim every other: Road { (result == other) == spells_road(text, other) }

  if text.size != table_columns { return none }
  var drawn = Road.empty()
  for column, letter in text {
    if letter != 'x' { drawn.rows[column] = try Row.of(Int(letter) - 'a') }
  }

  drawn
}

table read_voices(text: Str) -> VoiceCount? {
  "2"  => 2
  "3"  => 3
  else => none
}

// A fold goes away from its flap's side.
table letter_of(axis: Axis, flap: Side) -> u8 {
  :sideways | :high => 'l'
  :sideways | :low  => 'r'
  :upright  | :low  => 'u'
  :upright  | :high => 'd'
}

table way_of(letter: u8) -> (Axis, Side)? {
  'l'  => (:sideways, :high)
  'r'  => (:sideways, :low)
  'u'  => (:upright, :low)
  'd'  => (:upright, :high)
  else => none
}

fn write_folds(folds: [Fold]) -> Text {
  var text = ""
  for fold in folds {
    text.push(letter_of(fold.axis, fold.flap))
    text.add("{fold.crease}")
  }

  text
}

// There's at least one, and each is a fold that the page could make after those before it.
fn read_folds(text: [u8]) -> List<Fold>? {
  claim if result is some(folds) { each_fits(folds) }

  var blank = Sheet([]), at = 0
  loop {
    invariant each_fits(blank.folds)

    (fold, length) = try read_fold(text[at..])
    if not can_take(blank.outline(), fold) { return none }
    blank.fold(fold)
    at += length
    if at == text.size { return blank.folds }
  }
}

// The first fold, and the length of its spelling: a letter, and then one digit or two.
fn read_fold(text: [u8]) -> (Fold, Int)? {
  if text is not [letter, '1'..='9', ..] { return none }
  (axis, flap) = try way_of(letter)
  length = if text.get(2) is some('0'..='9') { 3 } else { 2 }
  (Fold { axis, crease: try Crease.of(try text[1..length].to_int()), flap }, length)
}
