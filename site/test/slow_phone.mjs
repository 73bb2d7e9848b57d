#!/usr/bin/env node
// Records the built page on a processor that takes a long time to synthesize each sound.
import assert from "node:assert/strict"
import { test } from "node:test"
import { lightings, recordTimes, slowPhone } from "./recording.mjs"

// Folds, gusts, switches, draws and changes maps, so that each of those is the first to need a sound.
const meddle = seed => `async studio => {
  const moves = ["ArrowLeft", "ArrowLeft", "ArrowUp", "u", "g", "r", "t", "r", "t", "d ArrowUp b", "n"]
  await studio.click("Play")
  for (let move = 0, drawn = ${seed}; move < 16; move++) {
    drawn = (drawn * 48271) % 2147483647
    await studio.wait(0.2 + (drawn % 13) / 10)
    await studio.press(...moves[drawn % moves.length].split(" "))
  }
}`

const maps = [
  "/?map=314&voices=3&folds=l32l16l8l4l2",
  "/?map=7&folds=l32l16l8l4l2l1",
  `/?map=1&road=${"abcdefghijklmnopqrst".repeat(4).slice(0, 64)}&voices=2&folds=l32l16l8l4l2l1`,
  "/?map=2718&voices=railway&folds=l32l16l8",
]

for (const [seed, address] of [...maps, ...maps].entries()) {
  test(`whatever is pressed, each sound starts on time and lights in the next frame: ${seed}`, async () => {
    const settings = { address, seconds: 32, synthesisCost: slowPhone }
    const { frames, starts } = await recordTimes(settings, meddle(1000 + seed))
    for (const { due, at } of starts) assert(at - due < 0.03, `a sound was ${at - due} s late`)

    const notes = lightings(frames)
    assert(notes.length >= 20)
    for (const { at } of notes) {
      const before = frames.findLast(frame => frame.at < at).at
      const isJustHeard = start => before - 0.001 < start.at && start.at < at + 0.001
      assert(starts.some(isJustHeard), `a note lit at ${at} s, and none had just begun`)
    }

    for (const [i, { at }] of frames.slice(2).entries()) {
      assert(at - frames[i + 1].at < 0.1, `the picture froze until ${at} s`)
    }
  })
}
