// What an address says about a map, and how that's spelled.
import ./creases { can_take }
import ./folding { Axis, Crease, Fold, Side, table_columns }
import ./road { Road, Row }
import ./sheet { Sheet, each_fits }
import ./show { MapNumber, Show }
import ./tune { as_drawing }
import ./voices { Voices }

pub type Link {
  pub readonly number: MapNumber,
  pub readonly drawing: Road? = none,
  pub readonly voices: Voices = :neither,
  pub readonly folds: List<Fold> = [],
}
  // The page could have made these folds, in this order.
  claim each_fits(@folds)

pub fn Link.new(number: MapNumber, drawing: Road? = none, voices: Voices = :neither) -> Link {
  Link { number, drawing, voices }
}

pub fn Link.to(shown: Show) -> Link {
  lying = shown.sheet
  Link { number: shown.number, drawing: shown.drawing, voices: lying.voices(), folds: lying.folds }
}

// The parts of an address that follow `map`.
pub data Query { road: Text? = none, voices: Text? = none, folds: Text? = none }

pub fn Link.address(self) -> Href {
  query = @query()
  var address: Href = "?map={@number}"
  if query.road is some(text) { address = "{address}&road={text}" }
  if query.voices is some(text) { address = "{address}&voices={text}" }
  if query.folds is some(text) { address = "{address}&folds={text}" }
  address
}

pub fn Link.query(self) -> Query {
  Query {
    road: @drawing.map(drawn => write_road(drawn)),
    voices: write_voices(@voices),
    folds: if @folds.is_empty() { none } else { write_folds(@folds) },
  }
}

// This is none if the link is damaged.
pub fn Link.read(number: MapNumber, query: Query) -> Link? {
  var link = Link { number }
  if query.road is some(text) { link.drawing = as_drawing(number, try read_road(text)) }
  if query.voices is some(text) { link.voices = try read_voices(text) }
  if query.folds is some(text) { link.folds = try read_folds(text) }
  link
}

pub proof fn a_link_is_read_back(link: Link) {
  claim if link.query() returns query and Link.read(link.number, query) returns answer {
    answer is some(found)
      and found.number == link.number
      and found.voices == link.voices
      and found.folds == link.folds
      and if link.drawing is some(drawn) {
        found.drawing == as_drawing(link.number, drawn)
      } else {
        found.drawing is none
      }
  }
}

spec fn spells_road(text: [u8], drawn: Road) -> Bool {
  text.size == 64 and every column in 0..64 {
    text[column] == if drawn.rows[column] is some(row) { 'a' + row } else { 'x' }
  }
}

fn write_road(drawn: Road) -> Text {
  claim spells_road(result, drawn)

  var text = ""
  for entry in drawn.rows {
    text.push(if entry is some(row) { u8('a' + row) } else { 'x' })
  }

  text
}

fn read_road(text: [u8]) -> Road? {
  claim every other: Road { (result == other) == spells_road(text, other) }

  if text.size != table_columns { return none }
  var drawn = Road.empty()
  for column, letter in text {
    if letter != 'x' { drawn.rows[column] = try Row.of(Int(letter) - 'a') }
  }

  drawn
}

// A number counts the voices in the order that gusts bring them, which can't leave out the river.
table write_voices(voices: Voices) -> Text? {
  :neither => none
  :river   => "2"
  :both    => "3"
  :railway => "railway"
}

table read_voices(text: Str) -> Voices? {
  "2"       => :river
  "3"       => :both
  "railway" => :railway
  else      => none
}

// A fold goes away from its flap's side.
table letter_of(axis: Axis, flap: Side) -> u8 {
  :sideways | :high => 'l'
  :sideways | :low  => 'r'
  :upright  | :low  => 'u'
  :upright  | :high => 'd'
}

table way_of(letter: u8) -> (Axis, Side)? {
  'l'  => (:sideways, :high)
  'r'  => (:sideways, :low)
  'u'  => (:upright, :low)
  'd'  => (:upright, :high)
  else => none
}

spec fn spelling(fold: Fold) -> [u8] {
  [letter_of(fold.axis, fold.flap)] + signed_decimal(fold.crease)
}

spec fn spells_folds(text: [u8], folds: [Fold]) -> Bool {
  folds.size > 0 and each_fits(folds) and text == folds.flat_map(spelling)
}

// A fold's spelling ends just where the digits do, since the next one begins with a letter.
spec fn begins_with_fold(text: [u8], fold: Fold) -> Bool {
  text.starts_with(spelling(fold)) and text.get(spelling(fold).size) is not some('0'..='9')
}

proof fn spelled_from(folds: [Fold], at: Int) {
  require 0 <= at < folds.size
  claim folds[at..].flat_map(spelling) == spelling(folds[at]) + folds[at + 1..].flat_map(spelling)
  claim begins_with_fold(folds[at..].flat_map(spelling), folds[at])
}

fn write_folds(folds: [Fold]) -> Text {
  claim result == folds.flat_map(spelling)

  var text = ""
  for fold in folds {
    text.push(letter_of(fold.axis, fold.flap))
    text.add("{fold.crease}")
  }

  text
}

// There's at least one, and each is a fold that the page could make after those before it.
fn read_folds(text: [u8]) -> List<Fold>? {
  claim if result is some(folds) { spells_folds(text, folds) }
  claim every folds: List<Fold> {
    if spells_folds(text, folds) { result == folds }
  }

  var blank = Sheet([]), at = 0
  loop {
    spec made = blank.folds.size

    invariant each_fits(blank.folds)
      and 0 <= at <= text.size
      and text[..at] == blank.folds.flat_map(spelling)
    invariant every folds: List<Fold> {
      if spells_folds(text, folds) {
        made < folds.size
          and folds[..made] == blank.folds
          and text[at..] == folds[made..].flat_map(spelling)
      }
    }

    prove every folds: List<Fold> {
      if spells_folds(text, folds) { begins_with_fold(text[at..], folds[made]) }
    } by {
      if made < folds.size { spelled_from(folds, made) }
    }

    (fold, length) = try read_fold(text[at..])
    prove every folds: List<Fold> {
      if spells_folds(text, folds) {
        folds[made] == fold and text[at + length..] == folds[made + 1..].flat_map(spelling)
      }
    }

    if not can_take(blank.outline(), fold) { return none }
    blank.fold(fold)
    at += length
    if at == text.size { return blank.folds }
  }
}

// The first fold, and the length of its spelling: a letter, and then one digit or two.
fn read_fold(text: [u8]) -> (Fold, Int)? {
  claim if result is some((found, size)) {
    0 < size <= text.size and text[..size] == spelling(found)
  }

  claim every first: Fold {
    if begins_with_fold(text, first) { result is some((found, _)) and found == first }
  }

  if text is not [letter, '0'..='9', ..] { return none }
  (axis, flap) = try way_of(letter)
  length = if text is [_, '1'..='9', '0'..='9', ..] { 3 } else { 2 }
  (Fold { axis, crease: try Crease.of(try text[1..length].to_int()), flap }, length)
}
