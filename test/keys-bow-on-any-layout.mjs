#!/usr/bin/env node
// Presses keys whose letters and places differ, which a page test can't do.
import assert from "node:assert/strict"
import { loadAfresh, tally, withTab } from "./support/playing.mjs"

await withTab(async tab => {
  async function press(key, code) {
    for (const type of ["keyDown", "keyUp"]) await tab.send("Input.dispatchKeyEvent", { type, key, code })
    return tally(tab)
  }

  async function chooseTheCrossing() {
    await loadAfresh(tab)
    await tab.run(() => document.querySelector("#slate").focus())
    await press("ArrowUp", "ArrowUp")
  }

  // These are Mongolian and Russian.
  for (const [inPlaceOfA, inPlaceOfD] of ["йб", "фв"]) {
    await chooseTheCrossing()
    assert.equal(await press(inPlaceOfA, "KeyA"), "11 1 4")
    assert.equal(await press(inPlaceOfD, "KeyD"), "7 2 4")
  }

  // French has A and Q in each other's places.
  await chooseTheCrossing()
  assert.equal(await press("q", "KeyA"), "7 0 4")
  assert.equal(await press("a", "KeyQ"), "11 1 4")
})
