// Plays the built page with a real mouse and keyboard.
import assert from "node:assert/strict"
import { mkdtemp, rm } from "node:fs/promises"
import { tmpdir } from "node:os"
import { join } from "node:path"
import { startChromium } from "./chromium.mjs"
import { serveSite } from "./site.mjs"

const address = await serveSite()

export async function withTab(use) {
  setTimeout(() => assert.fail("Chromium took too long."), 300_000).unref()
  const profile = await mkdtemp(join(tmpdir(), "camels-"))
  const chromium = startChromium(profile)
  try {
    const tab = await chromium.openTab()
    await resize(tab, 1280, 800)
    await use(tab, chromium)
  } finally {
    await chromium.stop()
    await rm(profile, { recursive: true, force: true, maxRetries: 5 })
  }
}

export function resize(tab, width, height) {
  return tab.send("Emulation.setDeviceMetricsOverride", { width, height, deviceScaleFactor: 1, mobile: false })
}

export async function load(tab) {
  await tab.visit(`${address}/index.html`)
  await tab.run(async () => {
    while (!document.querySelector("#bowing")) await new Promise(requestAnimationFrame)
  })
}

// Loads the page with nothing stored but these entries.
export async function loadAfresh(tab, stored = {}) {
  await tab.visit(`${address}/blank.html`)
  await tab.run(entries => {
    sessionStorage.clear()
    localStorage.clear()
    Object.assign(localStorage, entries)
  }, stored)
  await load(tab)
}

// The junction is one of the felt rug's, whose slate is 15 units wide.
export async function swipe(tab, x, y, direction) {
  const box = await tab.run(() => document.querySelector("#bowing").getBoundingClientRect().toJSON())
  const [dx, dy] = direction === "across" ? [0.5, 0] : [0, 0.5]
  for (const [type, side] of [["mousePressed", -1], ["mouseReleased", 1]]) {
    await tab.send("Input.dispatchMouseEvent", {
      type,
      x: box.x + box.width * (0.5 + (x + side * dx) / 15),
      y: box.y + box.height * (0.5 + (y + side * dy) / 15),
      button: "left",
      clickCount: 1,
    })
  }
}

export function click(tab, label) {
  return tab.run(text => {
    [...document.querySelectorAll("button")].find(it => it.textContent.trim() === text).click()
  }, label)
}

// The lines, the player's strokes and the cousin's.
export function tally(tab) {
  return tab.run(() => [...document.querySelectorAll(".tally dd")].map(it => it.textContent).join(" "))
}
