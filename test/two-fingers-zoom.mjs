#!/usr/bin/env node
// Pinches the slate on a phone. A page test can't do this, since its zoom ends as the fingers lift.
import assert from "node:assert/strict"
import { setTimeout as sleep } from "node:timers/promises"
import { loadAfresh, tally, withTab } from "./support/playing.mjs"

await withTab(async tab => {
  await tab.send("Emulation.setDeviceMetricsOverride", { width: 390, height: 800, deviceScaleFactor: 1, mobile: true })
  await tab.send("Emulation.setTouchEmulationEnabled", { enabled: true, maxTouchPoints: 5 })

  const view = () => tab.run(() => ({ zoom: visualViewport.scale, left: visualViewport.pageLeft }))
  const isChosen = () => tab.run(() => document.querySelector("#choice").textContent !== "")

  async function touch(type, touchPoints) {
    await tab.send("Input.dispatchTouchEvent", { type, touchPoints })
    await sleep(30)
  }

  // Puts the fingers where `spots(0)` says, and slides them to `spots(1)`. A spot is in the screen's
  // pixels from the crossing above the slate's middle. Returns where they end.
  async function slide(spots) {
    const { x, y, zoom } = await tab.run(() => {
      const box = document.querySelector("#bowing").getBoundingClientRect()
      const { offsetLeft, offsetTop, scale } = visualViewport
      return { x: box.x + box.width / 2 - offsetLeft, y: box.y + box.height * 13 / 30 - offsetTop, zoom: scale }
    })
    const fingers = share => spots(share).map(([dx, dy], id) => ({ id, x: x + dx / zoom, y: y + dy / zoom }))
    await touch("touchStart", fingers(0))
    for (let step = 1; step <= 10; step++) await touch("touchMove", fingers(step / 10))
    return fingers(1)
  }

  // The pause keeps the page from gliding on.
  async function lift() {
    await sleep(200)
    await touch("touchEnd", [])
  }

  async function pinch(from, to, [dx, dy]) {
    await slide(share => [-1, 1].map(side => [dx, dy].map(it => it * side * (from + (to - from) * share))))
    await lift()
  }

  const swipe = async () => {
    const { zoom } = await view()
    return slide(share => [[(share - 0.5) * 24 * zoom, 0]])
  }

  async function startAfresh() {
    await loadAfresh(tab)
    await tab.send("Emulation.setPageScaleFactor", { pageScaleFactor: 1 })
  }

  for (const way of [[1, 0], [0, 1], [Math.SQRT1_2, Math.SQRT1_2]]) {
    await startAfresh()
    await pinch(12, 80, way)
    assert.equal(await tally(tab), "7 0 4", "A pinch bows.")
    assert.ok(!await isChosen(), "A pinch chooses a junction.")
    assert.ok((await view()).zoom > 1.2, "A pinch doesn't zoom in.")
    await swipe()
    await lift()
    assert.equal(await tally(tab), "11 1 4", "One finger doesn't bow on a zoomed page.")
  }

  await startAfresh()
  await tab.send("Emulation.setPageScaleFactor", { pageScaleFactor: 2.5 })
  await tab.run(() => document.querySelector("#bowing").scrollIntoView({ block: "center", inline: "center" }))
  const before = await view()
  await slide(share => [[-40, 0], [40, 0]].map(([dx, dy]) => [dx + 60 * share, dy]))
  await lift()
  assert.ok((await view()).left < before.left, "Two fingers don't move the page.")
  await pinch(100, 50, [1, 0])
  assert.ok((await view()).zoom < 2, "A pinch doesn't zoom out.")
  assert.equal(await tally(tab), "7 0 4")

  const [first] = await swipe()
  const second = { id: 1, x: first.x, y: first.y + 50 }
  await touch("touchStart", [first, second])
  await touch("touchEnd", [second])
  await lift()
  assert.equal(await tally(tab), "7 0 4", "A swipe bows after a second finger has landed.")
})
