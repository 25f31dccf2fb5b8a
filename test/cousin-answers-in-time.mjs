#!/usr/bin/env node
// Times the cousin on the built page, when she's challenged on the longest way that there is.
import assert from "node:assert/strict"
import { loadLongestWay, startWorkClock } from "./support/longest-way.mjs"
import { click, tally, withTab } from "./support/playing.mjs"

// This runs in the browser.
async function speechOnceDrawn() {
  for (let frame = 0; frame < 2; frame++) await new Promise(requestAnimationFrame)
  return document.querySelector("#speech").textContent
}

await withTab(async tab => {
  await loadLongestWay(tab)
  const msWorked = await startWorkClock(tab)
  let slowest = 0

  // She draws her strokes afresh each time.
  for (let challenge = 0; challenge < 10; challenge++) {
    const before = await msWorked()
    await click(tab, "Challenge her")
    assert.equal(await tab.run(speechOnceDrawn), "Done! I did it in 50 strokes.")
    slowest = Math.max(slowest, await msWorked() - before)
    assert.equal(await tally(tab), "89 0 50")
    await click(tab, "Undo")
    await tab.run(speechOnceDrawn)
  }

  console.log(`Her slowest go took ${Math.round(slowest)} ms.`)
  assert.ok(0 < slowest && slowest < 2000)
})
