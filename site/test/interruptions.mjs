#!/usr/bin/env node
// Records what the built page plays once the browser has stopped its audio, and started it again.
import assert from "node:assert/strict"
import { test } from "node:test"
import { record, strength } from "./recording.mjs"

test("a chord that was interrupted doesn't ring on over the map that has been opened", async () => {
  const { frames, both } = await record({ seconds: 12 }, async studio => {
    for (const label of [...Array(2).fill("Fold down"), ...Array(6).fill("Fold to the left")]) {
      await studio.click(label)
      await studio.wait(1.2)
    }
    await studio.click("Open flat")
    await studio.interrupt(4, { isHidden: false })
    await studio.wait(1)
  })
  const resumed = frames.find((frame, i) => frame.at === frames[i + 1].at).at
  const rows = [0, 1, 2, 3, 4]
  const bass = from => Math.hypot(...rows.map(row => strength(both, row, from, from + 0.1)))

  // The flat road has no note in the bass.
  assert(bass(resumed - 0.1) > 0.1, "the chord wasn't heard")
  assert(bass(resumed + 0.1) < bass(resumed - 0.1) / 4, "more than the chord's echo rang on")
})
