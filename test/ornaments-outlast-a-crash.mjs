#!/usr/bin/env node
// Kills the browser soon after Keep, which a page test can't do, and looks at the shelf again.
import assert from "node:assert/strict"
import { setTimeout as sleep } from "node:timers/promises"
import { click, load, runAtEachLoad, withTab } from "./support/playing.mjs"

// The next two functions run in the browser.

// Presses the buttons the instant that they appear, before the page has read what a crash took.
function pressAtOnce(labels) {
  new MutationObserver(async (_, observer) => {
    if (!document.querySelector(".toolbar")) return
    observer.disconnect()
    for (const label of labels) {
      while (!findButton(label)) await new Promise(requestAnimationFrame)
      await findButton(label).click()
    }
  }).observe(document, { childList: true, subtree: true })
}

// Waits a while for the shelf to have this many ornaments.
async function titlesOnShelf(count) {
  const titles = () => [...document.querySelectorAll(".shelf h3")].map(it => it.textContent)
  const deadline = Date.now() + 20_000
  while (titles().length < count && Date.now() < deadline) await new Promise(requestAnimationFrame)
  return titles()
}

await withTab(async (tab, browser) => {
  const kept = []

  async function checkShelf() {
    assert.deepEqual(await tab.run(titlesOnShelf, kept.length), kept)
  }

  // Chromium holds what's put in localStorage for at least five seconds before it writes it.
  async function crashSoon() {
    await sleep(3500)
    await browser.crashAndRestart()
    tab = await browser.openTab()
  }

  async function keepAndCrash(frame) {
    for (const button of [frame, "Keep"]) await click(tab, button)
    kept.unshift(`${frame}, quarter turn`)
    await checkShelf()
    await crashSoon()
  }

  await load(tab)
  for (const frame of ["Amulet", "Corral"]) {
    await keepAndCrash(frame)
    await load(tab)
    await checkShelf()
  }

  await keepAndCrash("Roof ring")
  await runAtEachLoad(tab, `(${pressAtOnce})(["Four winds", "Keep"])`)
  await load(tab)
  kept.unshift("Four winds, quarter turn")
  await tab.run(titlesOnShelf, kept.length)
  await crashSoon()
  await load(tab)
  await checkShelf()
})
