// Records the built page in the studio, and measures what was heard and what lit.
import assert from "node:assert/strict"
import { readFile } from "node:fs/promises"
import { after } from "node:test"
import { startChromium } from "./chromium.mjs"

const rate = 24000

// The MIDI pitch of each row of map 1, which is in D.
export const rowPitches = [35, 42, 50, 54, 57, 59, 62, 64, 66, 69, 71, 74, 76, 78, 81, 83, 86, 88, 90, 93]

const studioSource = await readFile(new URL("studio.js", import.meta.url), "utf8")
const chromium = await startChromium(process.env.SITE)
after(() => chromium.close())

// The page has been open for a second, so its clock is ahead of the audio's. This gives a function
// that evaluates an expression there.
export async function visit({ address = "/?map=1", ...settings }) {
  const prepare = `${studioSource}; openStudio(${JSON.stringify({ rate, ...settings })})`
  const evaluate = await chromium.open(address, prepare)
  await evaluate("studio.load().then(() => studio.wait(1))")
  return evaluate
}

// `steps` runs in the page.
export async function record(settings, steps) {
  const evaluate = await visit(settings)
  await evaluate(`(${steps})(studio)`)
  const { left, right, ...times } = await evaluate("studio.finish()")
  return { ...times, left, right, both: left.map((sample, i) => (sample + right[i]) / 2) }
}

// These are values for `synthesisCost`. A pipe of the organ takes about 12 ms on a laptop, and 45 ms
// with its processor slowed fourfold.
export const [laptop, slowPhone] = [0.004, 0.015]

// Only the times are brought back, since the samples take longer to fetch than to record.
export async function recordTimes(settings, steps) {
  const evaluate = await visit(settings)
  await evaluate(`(${steps})(studio)`)
  return evaluate("studio.times()")
}

export const between = (samples, from, to) =>
  samples.slice(Math.max(Math.round(from * rate), 0), Math.max(Math.round(to * rate), 0))

export const peak = samples => samples.reduce((most, sample) => Math.max(most, Math.abs(sample)), 0)

// The amplitude of one row's pitch, over a stretch of the samples.
export function strength(samples, row, from, to) {
  const turn = (2 * Math.PI * 440 * 2 ** ((rowPitches[row] - 69) / 12)) / rate
  let [x, y] = [0, 0]
  between(samples, from, to).forEach((sample, i) => {
    x += sample * Math.cos(turn * i)
    y += sample * Math.sin(turn * i)
  })
  return (2 * Math.hypot(x, y)) / ((to - from) * rate)
}

// The amplitude of the five lowest rows together, over a tenth of a second.
export const bass = (samples, from) =>
  Math.hypot(...[0, 1, 2, 3, 4].map(row => strength(samples, row, from, from + 0.1)))

// The moment near this time at which a row's pitch grows the most, and by how much it does.
export function onset(samples, row, near) {
  let best = { rise: -Infinity }
  for (let at = near - 0.12; at < near + 0.12; at += 0.002) {
    const rise = strength(samples, row, at, at + 0.06) - strength(samples, row, at - 0.06, at)
    if (rise > best.rise) best = { at, rise }
  }
  return best
}

// Each note that lights, with the time of the first frame that shows it lit.
export function lightings(frames) {
  return frames.flatMap(({ at, lit }, i) =>
    lit.filter(note => !frames[i - 1]?.lit.some(other => other.column === note.column))
      .map(note => ({ ...note, at })),
  )
}

// A frame lasts 21 ms, and a note lights in the first one after it's due.
export function assertHeardAsLit(recording, notes) {
  for (const { column, row, at } of notes) {
    const heard = onset(recording.both, row, at)
    const seen = `column ${column} lit at ${at} s`
    assert(heard.rise > 0.1, `${seen}, and wasn't heard`)
    assert(Math.abs(heard.at - at) < 0.03, `${seen}, and was heard at ${heard.at} s`)
  }
}
