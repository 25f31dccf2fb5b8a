#!/usr/bin/env node
// Times Grandmother on the built page, all along the longest way that there is.
import assert from "node:assert/strict"
import { loadLongestWay, startWorkClock } from "./support/longest-way.mjs"
import { click, tally, withTab } from "./support/playing.mjs"

// This runs in the browser.
async function ask() {
  findButton("Ask Grandmother").click()
  while (!document.querySelector("#advice")) await new Promise(requestAnimationFrame)
  return document.querySelector("#advice").textContent
}

await withTab(async tab => {
  await loadLongestWay(tab)
  const msWorked = await startWorkClock(tab)
  let slowest = 0
  for (let toGo = 49; toGo > 0; toGo--) {
    const before = await msWorked()
    const words = await tab.run(ask)
    assert.ok(words.includes(` here. ${toGo} stroke`), `She said "${words}" with ${toGo} to go.`)
    slowest = Math.max(slowest, await msWorked() - before)
    await click(tab, words.split(" here.")[0])
  }

  assert.match(await tally(tab), /^1 /)
  console.log(`Her slowest answer took ${Math.round(slowest)} ms.`)
  assert.ok(0 < slowest && slowest < 1000)
})
