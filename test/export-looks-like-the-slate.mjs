#!/usr/bin/env node
// Compares a picture of the slate with a picture of the file that it exports. A style sheet could
// make them differ though their markup is the same, and a page test can't see pixels.
import assert from "node:assert/strict"
import { readFile } from "node:fs/promises"
import { measurePictures, photograph } from "./support/pictures.mjs"
import { click, loadAfresh, loadBlank, resize, withTab } from "./support/playing.mjs"
import { sampleRounds } from "./support/samples.mjs"

const laptop = { width: 1280, scheme: "light" }
const devices = [laptop, { width: 800, scheme: "dark" }, { width: 390, scheme: "light" }]

const slate = { drawing: "#drawing-0", button: "Export SVG" }
const ornament = { drawing: "#drawing-2", button: "Export this ornament" }

// The next three functions run in the browser.

async function boxOf(selector, style) {
  document.head.append(Object.assign(document.createElement("style"), { textContent: style }))
  while (!document.querySelector(selector)) await new Promise(requestAnimationFrame)
  return document.querySelector(selector).getBoundingClientRect().toJSON()
}

// An <img> would round the size to whole pixels, which moves the chalk's grain.
function showFile(source, box) {
  const svg = new DOMParser().parseFromString(source, "image/svg+xml").documentElement
  const [left, top, width, height] = [box.x, box.y, box.width, box.height].map(it => `${it}px`)
  Object.assign(svg.style, { position: "absolute", left, top, width, height })
  document.body.append(svg)
}

// The largest difference in any color of any pixel, from 0 to 255.
function largestDifference([first, second]) {
  return first.data.reduce((largest, value, at) => Math.max(largest, Math.abs(value - second.data[at])), 0)
}

// The wooden frame rounds off the slate's corners, so this leaves out its very edge.
function insideOf(box) {
  const edge = 4, side = Math.floor(box.width) - 2 * edge
  return { x: Math.round(box.x) + edge, y: Math.round(box.y) + edge, width: side, height: side }
}

await withTab(async (tab, browser) => {
  async function difference(round, device, { drawing, button }, style = "") {
    await resize(tab, device.width, 2000)
    await tab.send("Emulation.setEmulatedMedia", {
      features: [{ name: "prefers-color-scheme", value: device.scheme }],
    })
    await loadAfresh(tab, { round, ornaments: `{"newest_first":[${round}]}` })
    const box = await tab.run(boxOf, drawing, style)
    const onPage = await photograph(tab, insideOf(box))
    const file = await browser.download(() => click(tab, button))

    await loadBlank(tab)
    await tab.run(showFile, await readFile(file, "utf8"), box)
    return measurePictures(tab, [onPage, await photograph(tab, insideOf(box))], largestDifference)
  }

  for (const [number, round] of sampleRounds.entries()) {
    for (const device of devices) {
      for (const place of [slate, ornament]) {
        const message = `Sample ${number} in ${place.drawing} isn't like its file at ${device.width} pixels.`
        assert.equal(await difference(round, device, place), 0, message)
      }
    }
  }

  // The comparison has to notice each way in which a style can reach the slate.
  for (const style of [
    "main { stroke-linecap: round }",
    ".stone g { filter: none }",
    ".stone rect { fill: #252d33 }",
    ".wood { filter: sepia(0.1) }",
    "#bowing { background: #fff1 }",
  ]) {
    assert.notEqual(await difference(sampleRounds[0], laptop, slate, style), 0, `It missed ${style}.`)
  }
})
