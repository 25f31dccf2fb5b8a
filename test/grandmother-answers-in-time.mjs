#!/usr/bin/env node
// Times Grandmother on the built page, all along the longest way that there is. That's in the largest
// frame, with the fewest twins, and a ring round every dot.
import assert from "node:assert/strict"
import { click, loadAfresh, tally, withTab } from "./support/playing.mjs"

// The next two functions run in the browser.

function storedRound() { return JSON.parse(sessionStorage["tab-round"]) }

async function ask() {
  document.querySelector(".grandmother button").click()
  while (!document.querySelector("#advice")) await new Promise(requestAnimationFrame)
  return document.querySelector("#advice").textContent
}

// These leave a fence at each junction on one side of the mirror, after some idle strokes that make
// the round a long one. Those that miss the knot are dropped as it's loaded.
function fencesFor({ start }) {
  const strokes = []
  for (let y = -10; y <= 10; y++) {
    for (let x = y % 2 === 0 ? 1 : 0; x <= 10; x += 2) {
      const direction = x % 2 === 0 ? "across" : "down"
      const isFenced = start.some(it => it.at.x === x && it.at.y === y && it.direction === direction)
      strokes.push(...Array(isFenced ? 4 : 5).fill({ at: { x, y }, direction }))
    }
  }
  return strokes
}

await withTab(async tab => {
  await loadAfresh(tab)
  for (const button of ["Roof ring", "One mirror"]) await click(tab, button)
  const dealt = await tab.run(storedRound)
  await loadAfresh(tab, { round: JSON.stringify({ ...dealt, strokes: fencesFor(dealt) }) })
  assert.match(await tally(tab), /^89 /)

  // The other scripts run beside this one, so it counts only the time that the page itself works.
  await tab.send("Performance.enable")
  async function msWorked() {
    const { metrics } = await tab.send("Performance.getMetrics")
    return 1000 * metrics.find(it => it.name === "ThreadTime").value
  }

  let slowest = 0
  for (let toGo = 49; toGo > 0; toGo--) {
    const before = await msWorked()
    const words = await tab.run(ask)
    assert.ok(words.includes(` here. ${toGo} stroke`), `She said "${words}" with ${toGo} to go.`)
    slowest = Math.max(slowest, await msWorked() - before)
    await click(tab, words.split(" here.")[0])
  }

  assert.match(await tally(tab), /^1 /)
  console.log(`Her slowest answer took ${Math.round(slowest)} ms.`)
  assert.ok(0 < slowest && slowest < 1000)
})
