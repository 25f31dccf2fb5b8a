// For timing the page on the knot that's furthest from one line. That's in the largest frame, with
// the fewest twins, and a ring round every dot.
import assert from "node:assert/strict"
import { click, loadAfresh, roundIn, tally } from "./playing.mjs"

// These leave a fence at each junction on one side of the mirror, after some idle strokes that make
// the round a long one. Those that miss the knot are dropped as it's loaded.
function fencesFor({ start }) {
  const strokes = []
  for (let y = -10; y <= 10; y++) {
    for (let x = y % 2 === 0 ? 1 : 0; x <= 10; x += 2) {
      const direction = x % 2 === 0 ? "across" : "down"
      const isFenced = start.some(it => it.at.x === x && it.at.y === y && it.direction === direction)
      strokes.push(...Array(isFenced ? 4 : 5).fill({ at: { x, y }, direction }))
    }
  }
  return strokes
}

export async function loadLongestWay(tab) {
  await loadAfresh(tab)
  for (const button of ["Roof ring", "One mirror"]) await click(tab, button)
  const dealt = await roundIn(tab)
  await loadAfresh(tab, { round: JSON.stringify({ ...dealt, strokes: fencesFor(dealt) }) })
  assert.match(await tally(tab), /^89 /)
}

// The scripts run side by side, so this counts only the milliseconds that the page itself works.
export async function startWorkClock(tab) {
  await tab.send("Performance.enable")
  return async () => {
    const { metrics } = await tab.send("Performance.getMetrics")
    return 1000 * metrics.find(it => it.name === "ThreadTime").value
  }
}
