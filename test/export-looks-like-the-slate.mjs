#!/usr/bin/env node
// Compares a picture of the slate with a picture of the file that it exports. A style sheet could
// make them differ though their markup is the same, and a page test can't see pixels.
import assert from "node:assert/strict"
import { mkdtemp, readFile, rm } from "node:fs/promises"
import { tmpdir } from "node:os"
import { join } from "node:path"
import { startChromium } from "./support/chromium.mjs"
import { serveSite } from "./support/site.mjs"

const laptop = { width: 1280, scheme: "light" }
const devices = [laptop, { width: 800, scheme: "dark" }, { width: 390, scheme: "light" }]

const slate = { drawing: "#drawing-0", button: "Export SVG" }
const ornament = { drawing: "#drawing-2", button: "Export this ornament" }

// The next five functions run in the browser.

// Without the first line, the tab would keep the round that it had before.
function store(round) {
  sessionStorage.clear()
  localStorage.setItem("round", round)
  localStorage.setItem("ornaments", `{"newest_first":[${round}]}`)
}

async function boxOf(selector, style) {
  document.head.append(Object.assign(document.createElement("style"), { textContent: style }))
  while (!document.querySelector(selector)) await new Promise(requestAnimationFrame)
  return document.querySelector(selector).getBoundingClientRect().toJSON()
}

function press(label) {
  const buttons = [...document.querySelectorAll("button")]
  buttons.find(button => (button.ariaLabel ?? button.textContent.trim()) === label).click()
}

// An <img> would round the size to whole pixels, which moves the chalk's grain.
function showFile(source, box) {
  const svg = new DOMParser().parseFromString(source, "image/svg+xml").documentElement
  const [left, top, width, height] = [box.x, box.y, box.width, box.height].map(it => `${it}px`)
  Object.assign(svg.style, { position: "absolute", left, top, width, height })
  document.body.append(svg)
}

// The largest difference in any color of any pixel, from 0 to 255.
async function largestDifference(...pictures) {
  const [first, second] = await Promise.all(pictures.map(async base64 => {
    const image = Object.assign(new Image(), { src: `data:image/png;base64,${base64}` })
    await image.decode()
    const pen = new OffscreenCanvas(image.width, image.height).getContext("2d")
    pen.drawImage(image, 0, 0)
    return pen.getImageData(0, 0, image.width, image.height).data
  }))
  return first.reduce((largest, value, at) => Math.max(largest, Math.abs(value - second[at])), 0)
}

// The wooden frame rounds off the slate's corners, so this leaves out its very edge.
async function photograph(box) {
  const edge = 4, side = Math.floor(box.width) - 2 * edge
  const clip = { x: Math.round(box.x) + edge, y: Math.round(box.y) + edge, width: side, height: side }
  return (await tab.send("Page.captureScreenshot", { clip: { ...clip, scale: 1 } })).data
}

async function difference(round, device, { drawing, button }, style = "") {
  const screen = { width: device.width, height: 2000, deviceScaleFactor: 1, mobile: false }
  await tab.send("Emulation.setDeviceMetricsOverride", screen)
  await tab.send("Emulation.setEmulatedMedia", {
    features: [{ name: "prefers-color-scheme", value: device.scheme }],
  })
  await tab.run(store, round)
  await tab.visit(`${address}/index.html`)
  const box = await tab.run(boxOf, drawing, style)
  const onPage = await photograph(box)
  const file = await chromium.download(() => tab.run(press, button))

  await tab.visit(`${address}/blank.html`)
  await tab.run(showFile, await readFile(file, "utf8"), box)
  return tab.run(largestDifference, onPage, await photograph(box))
}

setTimeout(() => assert.fail("Chromium took too long."), 300_000).unref()
const address = await serveSite()
const profile = await mkdtemp(join(tmpdir(), "camels-"))
const chromium = startChromium(profile)
const tab = await chromium.openTab()

try {
  // These samples have every frame and every symmetry, and both joined and unjoined knots.
  const samples = new URL("../site/src/rules/kept/ornaments.jsonl", import.meta.url)
  const rounds = (await readFile(samples, "utf8")).trim().split("\n")
  await tab.visit(`${address}/blank.html`)
  for (const [number, round] of rounds.entries()) {
    for (const device of devices) {
      for (const place of [slate, ornament]) {
        const message = `Sample ${number} in ${place.drawing} isn't like its file at ${device.width} pixels.`
        assert.equal(await difference(round, device, place), 0, message)
      }
    }
  }

  // The comparison has to notice each way in which a style can reach the slate.
  for (const style of [
    "main { stroke-linecap: round }",
    ".stone g { filter: none }",
    ".stone rect { fill: #252d33 }",
    ".wood { filter: sepia(0.1) }",
    "#bowing { background: #fff1 }",
  ]) {
    assert.notEqual(await difference(rounds[0], laptop, slate, style), 0, `It missed ${style}.`)
  }
} finally {
  await chromium.stop()
  await rm(profile, { recursive: true, force: true, maxRetries: 5 })
}
