#!/usr/bin/env node
// Records what the built page plays as the river and the railway are switched.
import assert from "node:assert/strict"
import { test } from "node:test"
import { peak, record, strength } from "./recording.mjs"

// On map 1, folded to one column and not from top to bottom, these rows have one voice each.
const chord = `/?map=1&road=${"t".padEnd(64, "x")}&folds=l32l16l8l4l2l1`
const [roadRow, railwayRow] = [19, 0]

for (const outputLatency of [0, 0.3]) {
  test(`a voice joins and leaves the chord as shown, with ${outputLatency} s of latency`, async () => {
    const settings = { address: chord, seconds: 3, outputLatency }
    const { frames, both } = await record(settings, async studio => {
      await studio.click("Play")
      await studio.wait(0.4)
      await studio.press("t")
      await studio.wait(0.6)
      await studio.press("t")
      await studio.wait(1.2)
    })
    const joined = frames.find(frame => frame.lit.length === 25).at
    const left = frames.find(frame => frame.at > joined && frame.lit.length === 1).at
    const heard = (row, from) => strength(both, row, from, from + 0.15)
    assert(joined < 0.6 + outputLatency && left < 1.3 + outputLatency, "a switch was slow")
    assert(heard(railwayRow, joined - 0.17) < 0.001, "the railway was heard before it was shown")
    assert(heard(railwayRow, joined) > 0.03, "the railway wasn't heard as it was shown")
    assert(heard(railwayRow, left - 0.17) > 0.03, "the railway stopped before it left the map")
    assert(heard(railwayRow, left + 0.05) < 0.01, "more than the railway's echo rang on")
    assert(heard(roadRow, left + 0.05) > 0.03, "the road didn't ring on")
  })
}

test("switching the voices of the thickest chord doesn't clip at full volume", async () => {
  const address = `/?map=314&road=${"a".repeat(64)}&folds=l32d10l16d5l8l4l2l1`
  const settings = { address, seconds: 6, samplesPerFrame: 1024 }
  const { frames, left, right } = await record(settings, async studio => {
    await studio.setVolume(100)
    await studio.click("Play")
    for (let press = 0; press < 24; press++) {
      await studio.wait(0.15)
      await studio.press("r", "t")
    }
  })
  assert(frames.some(frame => frame.lit.length === 104))
  assert(0.1 < peak(left) && peak(left) < 1 && peak(right) < 1)
})
