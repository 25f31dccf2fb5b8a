#!/usr/bin/env node
// Kills the browser soon after Keep, which a page test can't do, and looks at the shelf again.
import assert from "node:assert/strict"
import { mkdtemp, rm } from "node:fs/promises"
import { tmpdir } from "node:os"
import { join } from "node:path"
import { setTimeout as sleep } from "node:timers/promises"
import { startChromium } from "./support/chromium.mjs"
import { serveSite } from "./support/site.mjs"

// The next two functions run in the browser.

async function press(label) {
  const find = () => [...document.querySelectorAll("button")].find(it => it.textContent.trim() === label)
  while (!find()) await new Promise(requestAnimationFrame)
  find().click()
}

// Waits a while for the shelf to have this many ornaments.
async function titlesOnShelf(count) {
  const titles = () => [...document.querySelectorAll(".shelf h3")].map(it => it.textContent)
  const deadline = Date.now() + 20_000
  while (titles().length < count && Date.now() < deadline) await new Promise(requestAnimationFrame)
  return titles()
}

async function openPage() {
  const tab = await chromium.openTab()
  await tab.visit(`${address}/index.html`)
  return tab
}

// Presses the buttons the instant that they appear, before the page has read what a crash took.
async function openAndPress(labels) {
  const tab = await chromium.openTab()
  const source = `new MutationObserver(async (_, observer) => {
    if (!document.querySelector(".toolbar")) return
    observer.disconnect()
    for (const label of ${JSON.stringify(labels)}) await (${press})(label)
  }).observe(document, { childList: true, subtree: true })`
  await tab.send("Page.addScriptToEvaluateOnNewDocument", { source })
  await tab.visit(`${address}/index.html`)
  return tab
}

// Chromium holds what's put in localStorage for at least five seconds before it writes it.
async function crashSoon() {
  await sleep(3500)
  await chromium.crash()
  chromium = startChromium(profile)
}

setTimeout(() => assert.fail("Chromium took too long."), 300_000).unref()
const address = await serveSite()
const profile = await mkdtemp(join(tmpdir(), "camels-"))
let chromium = startChromium(profile)

try {
  let tab = await openPage()
  const kept = []
  for (const frame of ["Amulet", "Corral"]) {
    await tab.run(press, frame)
    await tab.run(press, "Keep")
    kept.unshift(`${frame}, quarter turn`)
    assert.deepEqual(await tab.run(titlesOnShelf, kept.length), kept)
    await crashSoon()
    tab = await openPage()
    assert.deepEqual(await tab.run(titlesOnShelf, kept.length), kept)
  }

  for (const button of ["Roof ring", "Keep"]) await tab.run(press, button)
  kept.unshift("Roof ring, quarter turn")
  assert.deepEqual(await tab.run(titlesOnShelf, kept.length), kept)
  await crashSoon()
  tab = await openAndPress(["Four winds", "Keep"])
  kept.unshift("Four winds, quarter turn")
  await tab.run(titlesOnShelf, kept.length)
  await crashSoon()
  tab = await openPage()
  assert.deepEqual(await tab.run(titlesOnShelf, kept.length), kept)
} finally {
  await chromium.stop()
  await rm(profile, { recursive: true, force: true, maxRetries: 5 })
}
