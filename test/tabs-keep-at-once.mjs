#!/usr/bin/env node
// Changes the shelf in two tabs at the same instant, which a page test can't do.
import assert from "node:assert/strict"
import { setTimeout as sleep } from "node:timers/promises"
import { isDeepStrictEqual } from "node:util"
import { click, load, withTab } from "./support/playing.mjs"

// The next three functions run in the browser.

function slate() {
  return [...document.querySelectorAll("#drawing-0 path")].map(it => it.getAttribute("d")).join()
}

function shelf() {
  return [...document.querySelectorAll(".shelf li")]
    .map(row => [...row.querySelectorAll(".stone path")].map(it => it.getAttribute("d")).join())
}

// A timer would be too late.
function pressAt(time, label, part) {
  const button = findButton(label, part)
  while (Date.now() < time);
  button.click()
}

const keep = ["Keep", ".toolbar"]
const putBack = ["Put it back", ".toast"]
const rubOut = place => ["Rub out", `.shelf li:nth-child(${place + 1})`]

for (const gap of [0, 5, 20]) {
  await withTab(async (first, browser) => {
    const tabs = [first, await browser.openTab()]
    for (const tab of tabs) {
      await tab.send("Emulation.setFocusEmulationEnabled", { enabled: true })
      await load(tab)
    }

    async function pressTogether(buttons) {
      const time = Date.now() + 300
      await Promise.all(tabs.map((tab, i) => tab.run(pressAt, time + i * gap, ...buttons[i])))
    }

    // Waits until both tabs have these new ornaments, in one order, and after them just the older.
    async function settle(fresh, older) {
      const deadline = Date.now() + 20_000
      for (;;) {
        await sleep(200)
        const [one, other] = await Promise.all(tabs.map(tab => tab.run(shelf)))
        const isRight = [fresh, fresh.toReversed()].some(it => isDeepStrictEqual(one, [...it, ...older]))
        if (isRight && isDeepStrictEqual(one, other)) return one
        const wanted = fresh.length + older.length
        assert.ok(Date.now() < deadline, `At ${gap} ms apart, the tabs have ${one.length} and ${other.length} of ${wanted}.`)
      }
    }

    // Two deals could look alike, and the test tells ornaments by their looks.
    const seen = new Set()
    async function deal(tab) {
      for (;;) {
        await click(tab, "New knot")
        const drawn = await tab.run(slate)
        if (!seen.has(drawn) && seen.add(drawn)) return drawn
      }
    }

    let kept = []
    for (let turn = 0; turn < 6; turn++) {
      const fresh = [await deal(tabs[0]), await deal(tabs[1])]
      await pressTogether([keep, keep])
      kept = await settle(fresh, kept)
    }

    for (const tab of tabs) await load(tab)
    assert.equal((await settle([], kept)).length, 12)

    // Nor does any other pair of changes undo one another.
    const fresh = [await deal(tabs[1])]
    await pressTogether([rubOut(3), keep])
    const withFourth = [...fresh, ...kept]
    await settle(fresh, kept.toSpliced(3, 1))
    await pressTogether([putBack, rubOut(7)])
    kept = await settle([], withFourth.toSpliced(8, 1))
    await pressTogether([rubOut(0), rubOut(5)])
    kept = await settle([], kept.toSpliced(5, 1).slice(1))
    for (const tab of tabs) await load(tab)
    await settle([], kept)
  })
}
