#!/usr/bin/env node
// Drags with the middle button, and as the window loses the focus, which a page test can't do.
import assert from "node:assert/strict"
import { load, swipe, tally, withTab } from "./support/playing.mjs"

await withTab(async tab => {
  await load(tab)
  await swipe(tab, 0, -1, "across", { button: "middle" })
  assert.equal(await tally(tab), "7 0 4", "The middle button bows.")

  const loseFocus = () => tab.run(() => dispatchEvent(new Event("blur")))
  await swipe(tab, 0, -1, "across", { meanwhile: loseFocus })
  assert.equal(await tally(tab), "7 0 4", "A drag bows after the window has lost the focus.")

  await swipe(tab, 0, -1, "across")
  assert.equal(await tally(tab), "11 1 4")
})
