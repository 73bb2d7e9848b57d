#!/usr/bin/env node
// Records what the built page plays through Web Audio, and holds it against the notes that light.
import assert from "node:assert/strict"
import { test } from "node:test"
import {
  assertHeardAsLit, bass, between, lightings, onset, peak, record, rowPitches, strength,
} from "./recording.mjs"

async function playTheRoad(studio) {
  await studio.click("Play")
  await studio.wait(12.5)
}

test("each note of the road is heard as it lights, from the left ear to the right", async () => {
  const recording = await record({ seconds: 13 }, playTheRoad)
  const notes = lightings(recording.frames)
  assert.equal(notes.length, 44)
  assertHeardAsLit(recording, notes)

  const loudness = (ear, { row, at }) => strength(recording[ear], row, at, at + 0.06)
  assert(loudness("left", notes[0]) > 1.5 * loudness("right", notes[0]))
  assert(loudness("right", notes[43]) > 1.5 * loudness("left", notes[43]))
})

test("so is each through slow headphones, whose clock drifts from the screen's", async () => {
  const headphones = { seconds: 13, outputLatency: 0.3, frameClockSpeed: 1.004 }
  const recording = await record(headphones, playTheRoad)
  const notes = lightings(recording.frames)
  assert.equal(notes.length, 44)
  assertHeardAsLit(recording, notes)
})

test("a hidden tab falls silent, and comes back in time with its picture", async () => {
  const recording = await record({ seconds: 8 }, async studio => {
    await studio.click("Play")
    await studio.wait(0.15)
    await studio.hide(4)
    await studio.wait(3)
  })
  const notes = lightings(recording.frames)
  assert.deepEqual(notes.slice(0, 4).map(note => rowPitches[note.row]), [62, 62, 64, 66])
  assertHeardAsLit(recording, notes)
  assert(peak(between(recording.both, 2, 4)) < 0.001)
})

test("a chord rings until it's unfolded and no longer, and later notes aren't damped", async () => {
  const { frames, both } = await record({ seconds: 18 }, async studio => {
    await studio.foldToTheChord()
    await studio.click("Unfold")
    await studio.wait(3)
  })
  const struck = frames.find((frame, i) => frame.lit.length === 44 && !frames[i - 1].lit.length).at
  const dark = frames.find(frame => frame.at > struck && frame.lit.length === 0).at
  const relit = frames.find(frame => frame.at > dark && frame.lit.length > 0).at

  // Left alone, the chord would stay lit on the inset for 1.8 seconds.
  assert(dark - struck < 1.5)
  const lastLit = bass(both, dark - 0.13)
  assert(bass(both, struck) > 0.1 && lastLit > 0.1, "the chord wasn't heard while it was lit")
  assert(bass(both, dark + 0.05) < lastLit / 4, "more than the chord's echo rang on")
  assert(bass(both, relit) > 0.1, "the notes after the chord weren't heard")
})

test("a bead of two notes is heard louder than a bead of one", async () => {
  const { frames, both } = await record({ seconds: 10 }, async studio => {
    await studio.click("Fold to the left")
    await studio.click("Fold down")
    await studio.wait(9)
  })
  const notes = lightings(frames).filter(note => note.at > 1)
  const foldedRow = note => Math.min(note.row, 19 - note.row)

  // The mean loudness of the beads of this many notes.
  function loudness(count) {
    const sharesBead = (a, b) => a.at === b.at && foldedRow(a) === foldedRow(b)
    const rises = notes
      .filter(note => notes.filter(other => sharesBead(note, other)).length === count)
      .map(note => onset(both, foldedRow(note), note.at).rise)
    return rises.reduce((sum, rise) => sum + rise) / rises.length
  }

  assert(loudness(2) > 1.2 * loudness(1), `they were heard at ${loudness(2)} and ${loudness(1)}`)
})

test("a chord of all three voices doesn't clip at full volume", async () => {
  const { frames, left, right } = await record({ seconds: 40, samplesPerFrame: 2944 }, async studio => {
    await studio.setVolume(100)
    await studio.foldToTheChord({ pause: 1.3 })
    for (let gust = 0; gust < 2; gust++) {
      await studio.click("Gust")
      await studio.wait(7)
    }
    await studio.foldToTheChord({ pause: 1.3 })
  })
  assert(frames.some(frame => frame.lit.length > 80), "the three voices never made one chord")
  assert(peak(left) < 1 && peak(right) < 1)
})

test("the volume slider can silence it", async () => {
  const { both } = await record({ seconds: 4 }, async studio => {
    await studio.click("Play")
    await studio.wait(1)
    await studio.setVolume(0)
    await studio.wait(2)
  })
  assert(peak(between(both, 0, 1)) > 0.1 && peak(between(both, 1.2, 3)) < 0.001)
})
