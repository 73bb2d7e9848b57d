#!/usr/bin/env node
// Watches the built page tell its story with a drawn road, and then goes to the next map and Back.
import assert from "node:assert/strict"
import { test } from "node:test"
import { visit } from "./recording.mjs"

for (const [road, notes] of [[`gp${"x".repeat(61)}i`, 3], ["x".repeat(64), 0]]) {
  test(`a road of ${notes} notes goes through the whole story, and comes back`, async () => {
    const address = `/?map=314&road=${road}`
    const evaluate = await visit({ address, seconds: 170, samplesPerFrame: 2944 })
    const text = selector => evaluate(`document.querySelector("${selector}").textContent`)
    async function waitFor(words) {
      while (!(await text("[role=status]")).includes(words)) await evaluate("studio.wait(0.5)")
      return [await text("figcaption span:last-child"), await evaluate("'/' + location.search")]
    }

    await evaluate("studio.click('Play')")
    assert.deepEqual(await waitFor("one fat chord"), [`${40 + notes} notes`, address])
    assert.deepEqual(await waitFor("First, the road"), [`${notes} notes`, address])
    await evaluate("studio.click('Next map').then(() => studio.wait(2))")
    assert.deepEqual(await waitFor("First, the road"), ["41 notes", "/?map=315"])
    await evaluate("new Promise(done => { onpopstate = () => done(); history.back() })")
    assert.deepEqual(await waitFor("Press Play"), [`${notes} notes`, address])
  })
}
