// Stands in for the page and its speaker, for the tests of the player and the picture. Its account
// of what's ringing comes from the orders alone, and never from the player's own lights.
import ./beads { Bead }
import ./paper { Paper }
import ./player { Cue, Player, Revision }
import ./sheet { Note }

// `bead` is where the note lay on a paper map as it was struck.
pub data Tone { note: Note, bead: Bead, struck_at: F64, from: F64, to: F64 }

pub data Session {
  player: Player,
  latency: F64 = 0.0,
  tones: List<Tone> = [],
  switched: List<Revision> = [],
  // What the speaker was told to prepare, before this frame's time had passed.
  coming: List<Cue> = [],
}

pub fn Session.frame(edit self, seconds: F64) {
  @coming = @player.coming_cues()
  @player.pass_time(seconds)
  for order in @player.hand_out(0.02 + @latency, 0.15 + @latency) {
    match order {
      :revise(revision) => @revise(revision)
      :perform(cue) => @perform(cue)
    }
  }
}

fn Session.perform(edit self, cue: Cue) {
  if cue.damps_notes() {
    for edit tone in @tones { tone.cut_off(cue.at) }
  }

  @strike(cue, cue.show.sounding(), cue.at)
}

fn Session.revise(edit self, revision: Revision) {
  expect revision.at >= @player.now + @latency
  if revision.voice != :road { @switched.push(revision) }
  for edit tone in @tones {
    if tone.note.voice == revision.voice and revision.erased.has(tone.struck_at) {
      tone.cut_off(revision.at)
    }
  }

  if revision.struck_again is some(cue) {
    expect cue.at >= revision.at or cue.show.act == :chord
    @strike(
      cue,
      cue.show.sounding().filter(note => note.voice == revision.voice),
      max(cue.at, revision.at),
    )
  }
}

fn Tone.cut_off(edit self, at: F64) { @to = min(@to, at) }

fn Session.strike(edit self, cue: Cue, notes: [Note], from: F64) {
  expect from >= @player.now + @latency
  expect @coming.any(
    it => it.show.act == cue.show.act and it.show.sounding() == cue.show.sounding()
  )
  to = cue.at + (if cue.show.act == :chord { 3.0 } else { 0.5 })
  paper = Paper.after(cue.show.sheet.folds)
  for note in notes {
    bead = Bead { voice: note.voice, cell: paper.place(note.home) }
    @tones.push(Tone { note, bead, struck_at: cue.at, from, to })
  }
}

pub fn Session.ringing(self) -> List<Tone> {
  @tones.filter(tone => tone.from <= @player.now < tone.to)
}

pub fn Session.pass(edit self, frames: Int) {
  for _ in 0..frames { @frame(0.02) }
}
