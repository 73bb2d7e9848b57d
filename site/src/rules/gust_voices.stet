// The voices that gusts have set on their way. A listener's request takes the place of whatever was
// planned, so they're kept apart from the plan, where no press can lose them.
//
// A gust sets one voice on its way, unless both are on. It's due when the gust's plan would end,
// with the slapped map played. It blows in as soon as any plan ends. If presses keep cutting the
// plans short, it waits until it's due, and then comes before the next loop. Which voice it is
// depends on what's missing then.
import ./acts { Act }
import ./plans { Plan }
import ./sheet { Sheet }
import ./voices { Accompaniment, Voice, Voices }

// `due_at` has a tick for each voice, in the order of the gusts. `now` counts the same ticks.
pub type GustVoices { pub readonly now: Int = 0, pub readonly due_at: List<Int> = [] }

pub fn GustVoices.new() -> GustVoices { GustVoices {} }
pub fn GustVoices.pass_tick(edit self) { @now += 1 }

pub spec fn has_both_voices(sheet: Sheet) -> Bool {
  sheet.has_voice(:river) and sheet.has_voice(:railway)
}

pub spec fn is_next_to_join(voice: Voice, sheet: Sheet) -> Bool {
  not sheet.has_voice(voice) and voice == if sheet.has_voice(:river) { :railway } else { :river }
}

// Each voice that was on its way still is, and is due when it was.
pub spec fn GustVoices.keeps(self, earlier: GustVoices) -> Bool {
  @due_at.starts_with(earlier.due_at)
}

// This is told of each plan as it begins, and of the voices that are on by then.
pub fn GustVoices.note_plan(edit self, plan: Plan, voices: Voices) {
  claim @keeps(old self) and @now == old @now

  if plan.voice_due_in is some(ticks) and voices != :both { @due_at.push(@now + ticks) }
}

// The voice that blows in now, between two acts, if one does. `agenda` is what's left of the plan.
pub fn GustVoices.take_voice(edit self, agenda: [Act], sheet: Sheet) -> Accompaniment? {
  claim @now == old @now
  claim if result is some(voice) {
    is_next_to_join(voice, sheet)
      and @due_at.size == old @due_at.size - 1
      and (agenda.is_empty() or agenda[0] is :play(_) | :chord)
  } else {
    @due_at == old @due_at or has_both_voices(sheet)
  }

  is_due = (try @due_at.first()) <= @now
  if not (agenda.is_empty() or (is_due and agenda[0] is :play(_) | :chord)) { return none }
  voice = sheet.voices().first_missing()
  if voice is none { @due_at.clear() } else { @due_at.remove(0) }
  voice
}
