#!/usr/bin/env node
// Keeps an ornament in a browser that refuses to open IndexedDB, which a page test can't do.
import assert from "node:assert/strict"
import { click, load, runAtEachLoad, withTab } from "./support/playing.mjs"

// The next two functions run in the browser.

function refuseIndexedDB() {
  IDBFactory.prototype.open = () => { throw new DOMException("It's refused.", "SecurityError") }
}

// Waits a while for a part of the page to have these words.
async function comesToSay(selector, words) {
  const says = () => [...document.querySelectorAll(selector)].some(it => it.textContent.includes(words))
  const deadline = Date.now() + 20_000
  while (!says() && Date.now() < deadline) await new Promise(requestAnimationFrame)
  return says()
}

async function loadRefusing(tab) {
  await runAtEachLoad(tab, `(${refuseIndexedDB})()`)
  await load(tab)
}

async function checkSays(tab, selector, words) {
  assert.ok(await tab.run(comesToSay, selector, words), `${selector} doesn't say "${words}"`)
}

await withTab(async (tab, browser) => {
  await loadRefusing(tab)
  await checkSays(tab, ".shelf", "This browser’s storage couldn’t be read, so some of them may not be shown.")
  await click(tab, "Keep")
  await checkSays(tab, ".shelf h3", "Felt rug, quarter turn")
  await checkSays(tab, "body", "Your changes couldn't be saved on this device.")
  assert.equal(await tab.run(() => findButton("Keep")?.disabled), false)

  const other = await browser.openTab()
  await loadRefusing(other)
  await checkSays(other, ".shelf h3", "Felt rug, quarter turn")
})
