#!/usr/bin/env node
// Pinches the slate on a phone. A page test can't do this, since its zoom ends as the fingers lift.
import assert from "node:assert/strict"
import { setTimeout as sleep } from "node:timers/promises"
import { load, tally, withTab } from "./support/playing.mjs"

// Each case has a new browser, since emulated touches don't reach a page that's visited after one.
function withPhone(use) {
  return withTab(async tab => {
    await tab.send("Emulation.setDeviceMetricsOverride", { width: 390, height: 800, deviceScaleFactor: 1, mobile: true })
    await tab.send("Emulation.setTouchEmulationEnabled", { enabled: true, maxTouchPoints: 5 })
    await load(tab)
    await use(tab)
  })
}

const view = tab => tab.run(() => ({ zoom: visualViewport.scale, left: visualViewport.pageLeft }))
const choice = tab => tab.run(() => document.querySelector("#choice").textContent)

async function touch(tab, type, touchPoints) {
  await tab.send("Input.dispatchTouchEvent", { type, touchPoints })
  await sleep(30)
}

// Puts the fingers where `spots(0)` says, and slides them to `spots(1)`. A spot is in the screen's
// pixels from the crossing above the slate's middle. Returns where they end.
async function slide(tab, spots) {
  const { x, y, zoom } = await tab.run(async () => {
    for (let frame = 0; frame < 3; frame++) await new Promise(requestAnimationFrame)
    const box = document.querySelector("#bowing").getBoundingClientRect()
    const { offsetLeft, offsetTop, scale } = visualViewport
    return { x: box.x + box.width / 2 - offsetLeft, y: box.y + box.height * 13 / 30 - offsetTop, zoom: scale }
  })
  const fingers = share => spots(share).map(([dx, dy], id) => ({ id, x: x + dx / zoom, y: y + dy / zoom }))
  await touch(tab, "touchStart", fingers(0))
  for (let step = 1; step <= 10; step++) await touch(tab, "touchMove", fingers(step / 10))
  return fingers(1)
}

// The first pause keeps the page from gliding on.
async function lift(tab) {
  await sleep(200)
  await touch(tab, "touchEnd", [])
  await sleep(200)
}

async function pinch(tab, from, to, way) {
  await slide(tab, share => [-1, 1].map(side => way.map(it => it * side * (from + (to - from) * share))))
  await lift(tab)
}

async function drawAcross(tab) {
  const { zoom } = await view(tab)
  return slide(tab, share => [[(share - 0.5) * 24 * zoom, 0]])
}

for (const way of [[1, 0], [0, 1], [Math.SQRT1_2, Math.SQRT1_2]]) {
  await withPhone(async tab => {
    await pinch(tab, 12, 80, way)
    assert.equal(await tally(tab), "7 0 4", "A pinch bows.")
    assert.equal(await choice(tab), "", "A pinch chooses a junction.")

    // Chromium ignores most of so small a spread, wherever it's made.
    assert.ok((await view(tab)).zoom > 1.1, "A pinch doesn't zoom in.")
    await drawAcross(tab)
    await lift(tab)
    assert.equal(await tally(tab), "11 1 4", "One finger doesn't bow on a zoomed page.")
  })
}

await withPhone(async tab => {
  await tab.send("Emulation.setPageScaleFactor", { pageScaleFactor: 2.5 })
  await tab.run(() => document.querySelector("#bowing").scrollIntoView({ block: "center", inline: "center" }))
  const before = await view(tab)
  await slide(tab, share => [-40, 40].map(dx => [dx + 60 * share, 0]))
  await lift(tab)
  assert.ok((await view(tab)).left < before.left, "Two fingers don't move the page.")
  await pinch(tab, 100, 50, [1, 0])
  assert.ok((await view(tab)).zoom < 2, "A pinch doesn't zoom out.")
  assert.equal(await tally(tab), "7 0 4")

  const [first] = await drawAcross(tab)
  const second = { id: 1, x: first.x, y: first.y + 50 }
  await touch(tab, "touchStart", [first, second])
  await touch(tab, "touchEnd", [second])
  await lift(tab)
  assert.equal(await tally(tab), "7 0 4", "A swipe bows after a second finger has landed.")
})
