#!/usr/bin/env node
// Records what the built page plays once the browser has stopped its audio, and started it again.
import assert from "node:assert/strict"
import { test } from "node:test"
import { assertHeardAsLit, bass, lightings, record, rowPitches, strength } from "./recording.mjs"

test("a chord that was interrupted doesn't ring on over the map that has been opened", async () => {
  const { resumptions: [resumed], both } = await record({ seconds: 12 }, async studio => {
    await studio.foldToTheChord()
    await studio.click("Open flat")
    await studio.interrupt(4, { isHidden: false })
    await studio.wait(1)
  })

  // The flat road has no note in the bass.
  const chord = bass(both, resumed - 0.1)
  assert(chord > 0.1, "the chord wasn't heard")
  assert(bass(both, resumed + 0.1) < chord / 4, "more than the chord's echo rang on")
})

test("whenever it's interrupted, no note is heard after its light, and later notes are", async () => {
  const recording = await record({ seconds: 20 }, async studio => {
    await studio.stopTheHands()
    for (let round = 0; round < 12; round++) {
      await studio.click("Play")
      await studio.wait(0.7 + 0.03 * round)
      await studio.click("Pause")
      await studio.interrupt([0.7, 2, 1][round % 3], { isHidden: round % 2 === 0 })
      await studio.wait(0.5)
    }
  })
  const { frames, resumptions, both } = recording
  for (const resumed of resumptions) {
    const paused = frames.filter(frame => resumed < frame.at && frame.at < resumed + 0.5)
    assert(paused.every(frame => frame.lit.length === 0))
    for (const [row, pitch] of rowPitches.entries()) {
      const heard = strength(both, row, resumed + 0.1, resumed + 0.2)
      assert(heard < 0.05, `pitch ${pitch} was heard unlit after ${resumed} s, at ${heard}`)
    }
  }

  const firstAfter = resumed => lightings(frames).find(note => note.at > resumed)
  assertHeardAsLit(recording, resumptions.slice(0, -1).map(firstAfter))
})
