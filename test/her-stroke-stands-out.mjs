#!/usr/bin/env node
// Measures the rings round the cousin's stroke in pictures of her slate, which a page test can't see.
import assert from "node:assert/strict"
import { measurePictures, photograph } from "./support/pictures.mjs"
import { click, loadAfresh, resize, withTab } from "./support/playing.mjs"
import { sampleRounds } from "./support/samples.mjs"

// The next two functions run in the browser.

function placeOfHerSlate() {
  const { x, y, width, height } = document.querySelector("#drawing-1").getBoundingClientRect()

  // This leaves out the wood that shows at the corners.
  return { x: Math.round(x) + 4, y: Math.round(y) + 4, width: Math.floor(width) - 8, height: Math.floor(height) - 8 }
}

// For each ring, the share of its way round that's bold. That means at least three pixels thick, with
// a contrast of 3 to 1 over the brightest chalk elsewhere on the slate.
function measureRings([image], clip) {
  const { data } = image
  const linear = value => value <= 10 ? value / 3294.6 : ((value / 255 + 0.055) / 1.055) ** 2.4

  // Contrast is the ratio of two of these.
  function brightness(x, y) {
    const at = 4 * (Math.floor(y) * image.width + Math.floor(x))
    return 0.05 + 0.2126 * linear(data[at]) + 0.7152 * linear(data[at + 1]) + 0.0722 * linear(data[at + 2])
  }

  const rings = [...document.querySelectorAll("#cousin-stroke .ring")].map(ring => {
    const box = ring.getBoundingClientRect(), radius = box.width / 2
    return { x: box.x + radius - clip.x, y: box.y + radius - clip.y, reach: radius + 5, isTwin: ring.matches(".twin") }
  })

  let chalk = 0
  for (let y = 0; y < image.height; y++) {
    for (let x = 0; x < image.width; x++) {
      if (rings.every(ring => Math.hypot(x - ring.x, y - ring.y) > ring.reach)) chalk = Math.max(chalk, brightness(x, y))
    }
  }

  return rings.map(({ x, y, reach, isTwin }) => {
    const angles = Array.from({ length: 60 }, (_, i) => i * Math.PI / 30)
    const bold = angles.filter(angle => {
      let thickness = 0
      for (let out = 0; out < reach; out += 0.25) {
        if (brightness(x + out * Math.cos(angle), y + out * Math.sin(angle)) >= 3 * chalk) thickness += 0.25
      }
      return thickness >= 3
    })
    return { isTwin, boldShare: bold.length / angles.length }
  })
}

await withTab(async tab => {
  // The rings have to do without the puffs and the race, which soon pass.
  await tab.send("Emulation.setEmulatedMedia", { features: [{ name: "prefers-reduced-motion", value: "reduce" }] })

  // The ring of a twin is dashed, and may lie partly under another.
  async function checkRings(what) {
    const clip = await tab.run(placeOfHerSlate)
    const rings = await measurePictures(tab, [await photograph(tab, clip)], measureRings, clip)
    assert.equal(rings.filter(ring => !ring.isTwin).length, 1)
    for (const { isTwin, boldShare } of rings) {
      assert.ok(boldShare >= (isTwin ? 1 / 3 : 1), `Only ${Math.round(100 * boldShare)}% of a ring is bold in ${what}.`)
    }
  }

  for (const width of [1280, 390]) {
    await resize(tab, width, 2000)
    for (const round of sampleRounds) {
      const { frame, cousin_strokes } = JSON.parse(round)
      await loadAfresh(tab, { round })
      await click(tab, "Show me")
      for (const made of cousin_strokes.keys()) {
        await click(tab, "Next")
        await checkRings(`her stroke ${made + 1} on the ${frame}, at ${width} pixels`)
      }
    }
  }
})
