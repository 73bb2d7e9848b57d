// Decides what happens next. It goes by the sheet alone, so it can take up the story from whatever
// state a listener has left the map in.
import random { Rng }
import ./acts { Act, Folding, Opening }
import ./creases
import ./folding { Axis, Fold, Outline, Side, panel_columns }
import ./plans { Plan, its_fold_fits, joins_none, springs_all_or_none, springs_open }
import ./sheet { Sheet }

// What a listener can ask for.
pub type Request = halve(Axis, Side) | fold(Fold) | unfold | open_flat | gust | next_map

const creases_ripped = 3
const nearly_tidy_panels = 3

// The next few acts of the story.
pub fn carry_on(sheet: Sheet, edit rng: Rng) -> Plan {
  claim joins_none(result.acts)
  claim springs_all_or_none(result.acts, sheet)
  claim its_fold_fits(result.acts, sheet.folds)

  outline = sheet.outline()
  if sheet.voices() != :both {
    if creases.panel_count(outline) <= nearly_tidy_panels { return gust(sheet, edit rng) }
  } else if outline.rows.from > 0 {
    // The last chord belongs in the bass, so the hands undo whatever carried the map upward.
    return Plan(open(sheet, 1, :by_hand))
  }

  fold = hands_choice(sheet, edit rng) else return Plan(finale(sheet))
  Plan(make(outline, fold))
}

pub fn can_grant(request: Request, sheet: Sheet) -> Bool {
  match request {
    :halve(axis, flap) => creases.neatest(sheet.outline(), axis, flap) is not none
    :fold(fold) => creases.can_take(sheet.outline(), fold)
    :unfold | :open_flat => not sheet.is_flat()
    :gust | :next_map => true
  }
}

// The acts that grant a request. There are none if it can't be done to the map as it lies.
pub fn grant(request: Request, sheet: Sheet, edit rng: Rng) -> Plan {
  claim joins_none(result.acts)
  claim springs_all_or_none(result.acts, sheet)
  claim its_fold_fits(result.acts, sheet.folds)
  claim result.acts.is_empty() or result.acts[0] is :fold(_, _) | :unfold(_, _) | :blow_away
  claim if request == :open_flat { springs_open(result.acts, sheet.folds.size) }

  if not can_grant(request, sheet) { return Plan([]) }
  outline = sheet.outline()
  acts = match request {
    :halve(axis, flap) => make(outline, creases.neatest(outline, axis, flap) else return Plan([]))
    :fold(fold) => make(outline, fold)
    :unfold => open(sheet, 1, :by_hand)
    :open_flat => open(sheet, sheet.folds.size, :sprung)
    :gust => return gust(sheet, edit rng)
    :next_map => change_maps()
  }

  Plan(acts)
}

// Plays the map for long enough to hear what's become of it.
pub fn listen(outline: Outline) -> Act {
  width = outline.columns.size()
  if width == 1 { return :chord }
  bars = if width < panel_columns { 1 } else { 3 }
  :play((bars * panel_columns).ceil_div(width))
}

// The hands take the two axes in turn, and only cram the map once nothing else is left. They fold
// neatly until the first gust has rattled them.
fn hands_choice(sheet: Sheet, edit rng: Rng) -> Fold? {
  claim if result is some(fold) { creases.can_take(sheet.outline(), fold) }

  outline = sheet.outline()
  is_tall = creases.neatest(outline, :upright, :high) is not none
  is_wide = outline.columns.size() > panel_columns
  was_sideways = sheet.folds.last()?.axis == :sideways
  axis: Axis = if is_tall and (was_sideways or not is_wide) { :upright } else { :sideways }
  flap: Side = if axis == :upright or sheet.is_flat() or rng.chance(0.6) { :high } else { :low }
  is_rattled = sheet.has_voice(:river) and rng.chance(0.7)
  if is_rattled and creases.botched(outline, axis, flap) is some(fold) { return fold }
  creases.neatest(outline, axis, flap)
}

fn make(outline: Outline, fold: Fold) -> List<Act> {
  folding: Folding = if fold.axis == :sideways and outline.columns.size() <= panel_columns {
    :crammed
  } else if creases.shortfall(outline, fold) == 0 {
    :neat
  } else {
    :botched
  }

  [:fold(fold, folding), listen(outline.after(fold))]
}

fn open(take sheet: Sheet, count: Int, opening: Opening) -> List<Act> {
  spec opened = min(count, old sheet.folds.size)
  claim result.size == opened + 1 and result[opened] is :play(_) | :chord
  claim every at in 0..opened {
    result[at] == :unfold((old sheet.folds)[old sheet.folds.size - 1 - at], opening)
  }

  var acts = sheet.folds.last_items(count).reversed().map(fold => Act.unfold(fold, opening))
  for _ in 0..count { sheet.unfold() }
  acts.push(listen(sheet.outline()))
  acts
}

// A gust rips creases open, and slaps one back the wrong way. Its voice is due once the slapped map
// has been played.
fn gust(take sheet: Sheet, edit rng: Rng) -> Plan {
  claim its_fold_fits(result.acts, old sheet.folds)

  ripped = sheet.folds.last_items(creases_ripped).list()
  var acts = List<Act>()
  for remaining, fold in reverse ripped {
    acts.push(:unfold(fold, rip_with(remaining)))
    sheet.unfold()
  }

  slap = creases.wrong_way(sheet.outline(), ripped, slap_axis(sheet, edit rng))
    else panic("a map that's flat, or has just been opened, can be folded")
  slapped = sheet.outline().after(slap)
  acts.extend([:fold(slap, :slapped), listen(slapped)])
  Plan { voice_due_in: acts.sum(act => act.ticks(slapped.columns.size())), acts }
}

table rip_with(remaining: Int) -> Opening {
  0    => :last_rip
  1    => :second_rip
  else => :first_rip
}

// The first gust throws the tune up into the treble, and the second turns it backwards.
fn slap_axis(sheet: Sheet, edit rng: Rng) -> Axis {
  match sheet.voices().first_missing() {
    some(:railway) => :sideways
    none if rng.chance(0.5) => :sideways
    else => :upright
  }
}

fn finale(sheet: Sheet) -> List<Act> {
  [Act.lift_corner].list() + open(sheet, sheet.folds.size, :sprung) + change_maps()
}

fn change_maps() -> List<Act> { [:blow_away, :blow_in, :play(1)] }
