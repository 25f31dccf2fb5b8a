// Plays the built page with a real mouse and keyboard.
import assert from "node:assert/strict"
import { mkdtemp, rm } from "node:fs/promises"
import { tmpdir } from "node:os"
import { join } from "node:path"
import { startChromium } from "./chromium.mjs"
import { serveSite } from "./site.mjs"

const address = await serveSite()

// Calls `use` with a tab of a new browser, and with that browser.
export async function withTab(use) {
  setTimeout(() => assert.fail("Chromium took too long."), 300_000).unref()
  const profile = await mkdtemp(join(tmpdir(), "camels-"))
  let chromium = startChromium(profile)

  const browser = {
    download: start => chromium.download(start),

    async openTab() {
      const tab = await chromium.openTab()
      await runAtEachLoad(tab, `window.findButton = ${findButton}`)
      await resize(tab, 1280, 800)
      return tab
    },

    // Its tabs are lost, and whatever had reached the disk is kept.
    async crashAndRestart() {
      await chromium.crash()
      chromium = startChromium(profile)
    },
  }

  try {
    await use(await browser.openTab(), browser)
  } finally {
    await chromium.stop()
    await rm(profile, { recursive: true, force: true, maxRetries: 5 })
  }
}

// Any code that runs in a tab can call this. It gives the first such button in a part of the page.
function findButton(label, part = "body") {
  return [...document.querySelectorAll(`${part} button`)].find(it => (it.ariaLabel ?? it.textContent.trim()) === label)
}

// The source runs before the page's own code.
export function runAtEachLoad(tab, source) {
  return tab.send("Page.addScriptToEvaluateOnNewDocument", { source })
}

export function resize(tab, width, height) {
  return tab.send("Emulation.setDeviceMetricsOverride", { width, height, deviceScaleFactor: 1, mobile: false })
}

export async function load(tab) {
  await tab.visit(`${address}/index.html`)
  await tab.run(async () => {
    while (!document.querySelector("#bowing")) await new Promise(requestAnimationFrame)
  })
}

export function loadBlank(tab) {
  return tab.visit(`${address}/blank.html`)
}

// Loads the page with nothing stored but these entries.
export async function loadAfresh(tab, stored = {}) {
  await loadBlank(tab)
  await tab.run(entries => {
    sessionStorage.clear()
    localStorage.clear()
    Object.assign(localStorage, entries)
  }, stored)
  await load(tab)
}

// The junction is one of the felt rug's, whose slate is 15 units wide. `meanwhile` is called while the
// mouse button is held.
export async function swipe(tab, x, y, direction, { button = "left", meanwhile } = {}) {
  const box = await tab.run(() => document.querySelector("#bowing").getBoundingClientRect().toJSON())
  const [dx, dy] = direction === "across" ? [0.5, 0] : [0, 0.5]
  const mouse = (type, side) => tab.send("Input.dispatchMouseEvent", {
    type,
    x: box.x + box.width * (0.5 + (x + side * dx) / 15),
    y: box.y + box.height * (0.5 + (y + side * dy) / 15),
    button,
    clickCount: 1,
  })
  await mouse("mousePressed", -1)
  await meanwhile?.()
  await mouse("mouseReleased", 1)
}

export function click(tab, label) {
  return tab.run(text => findButton(text).click(), label)
}

// The lines, the player's strokes and the cousin's.
export function tally(tab) {
  return tab.run(() => [...document.querySelectorAll(".tally dd")].map(it => it.textContent).join(" "))
}

// The round that's on the slate, as it's stored.
export function roundIn(tab) {
  return tab.run(() => JSON.parse(sessionStorage["tab-round"]))
}
