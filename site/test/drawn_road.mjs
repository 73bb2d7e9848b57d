#!/usr/bin/env node
// Records what the built page plays of a road that's drawn, or that comes in a link.
import assert from "node:assert/strict"
import { test } from "node:test"
import { assertHeardAsLit, lightings, peak, record, strength } from "./recording.mjs"

for (const outputLatency of [0, 0.3]) {
  test(`drawing under the playhead sounds as shown, with ${outputLatency} s of latency`, async () => {
    const address = `/?map=1&road=${"gp".padEnd(64, "x")}`
    const recording = await record({ address, seconds: 2, outputLatency }, async studio => {
      await studio.press("d", ...Array(6).fill("ArrowUp"))

      // By now the first note has begun, and the second has been sent. This erases the first, and
      // moves the second from row 15 to row 9.
      await studio.wait(0.2)
      await studio.press("b", "ArrowRight", ...Array(3).fill("ArrowUp"), "b")
      await studio.wait(1.5)
    })
    const { frames, both } = recording
    const notes = lightings(frames)
    assert.deepEqual(notes.map(note => [note.column, note.row]), [[0, 6], [1, 9]])
    assertHeardAsLit(recording, notes)

    const dark = frames.find(frame => frame.at > notes[0].at && frame.lit[0]?.column !== 0).at
    assert(dark - notes[0].at < 0.25, "the erased note stayed lit")
    const erased = strength(both, 6, dark + 0.04, dark + 0.1)
    const moved = strength(both, 15, notes[1].at, notes[1].at + 0.1)
    assert(erased < 0.03, `more than the erased note's echo rang on, at ${erased}`)
    assert(moved < 0.01, `the moved note was heard at its old pitch, at ${moved}`)
  })
}

test("64 notes on one row doesn't clip at full volume, as a chord or as one beat", async () => {
  const address = `/?map=314&road=${"a".repeat(64)}&voices=3&folds=l32d10l16d5l8l4l2l1`
  const settings = { address, seconds: 12, samplesPerFrame: 2944 }
  const { frames, left, right } = await record(settings, async studio => {
    await studio.setVolume(100)
    await studio.click("Play")
    await studio.wait(7)
    await studio.click("Unfold")
    await studio.wait(4)
  })
  assert(frames.some(frame => frame.lit.length === 104))
  assert(0.1 < peak(left) && peak(left) < 1 && peak(right) < 1)
})
