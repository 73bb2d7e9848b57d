#!/usr/bin/env node
// Records the built page as a tall map's chord is first played, when none of its sounds has been made.
import assert from "node:assert/strict"
import { test } from "node:test"
import { laptop, recordTimes, slowPhone } from "./recording.mjs"

async function pressPlay(studio) {
  await studio.click("Play")
  await studio.wait(1.5)
}

async function foldSixTimes(studio) {
  for (let fold = 0; fold < 6; fold++) {
    await studio.press("ArrowLeft")
    await studio.wait(1.2)
  }
  await studio.wait(0.8)
}

for (const synthesisCost of [laptop, slowPhone]) {
  for (const [folds, steps] of [["&folds=l32l16l8l4l2l1", pressPlay], ["", foldSixTimes]]) {
    test(`a tall map's first chord sounds and lights at once: ${steps.name}, ${synthesisCost}`, async () => {
      const address = `/?map=314&voices=3${folds}`
      const { frames, starts } = await recordTimes({ address, seconds: 12, synthesisCost }, steps)
      const chord = starts.filter(start => start.due === starts.at(-1).due).map(start => start.at)
      assert.equal(chord.length, 27)
      const [first, last] = [Math.min(...chord), Math.max(...chord)]
      assert(last - first < 0.03, `its notes came in over ${last - first} s`)
      assert.equal(frames.find(frame => frame.at > first + 0.001).lit.length, 80)
    })
  }
}
