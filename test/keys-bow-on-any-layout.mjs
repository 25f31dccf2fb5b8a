#!/usr/bin/env node
// Presses keys whose letters and places differ, which a page test can't do.
import assert from "node:assert/strict"
import { loadAfresh, tally, withTab } from "./support/playing.mjs"

// What each layout has in the places of A, D and Z. Some are marks and not letters, and some take
// two UTF-16 units.
const otherLayouts = {
  Mongolian: "йбя", Russian: "фвя", "Russian with Caps Lock": "ФВЯ", Bulgarian: "ьаю", Greek: "αδζ",
  "Mongolian script": "ᠠᠳᠽ", Armenian: "ադզ", Georgian: "ადზ", Thai: "ฟกผ", Korean: "ㅁㅇㅋ", Kana: "ちしつ",
  Hebrew: "\u05e9\u05d2\u05d6", Arabic: "\u0634\u064a\u0626", Hindi: "\u094b\u094d\u0946",
  Adlam: "\u{1e922}\u{1e923}\u{1e941}", Burmese: "\u1031\u102d\u1016",
}

// What some Latin layouts have in the place of A or D.
const otherLatinKeys = [..."queišıəạ;", "Dead"]

const alt = 1, ctrl = 2, meta = 4, shift = 8

await withTab(async tab => {
  async function press(key, code, modifiers = 0) {
    for (const type of ["keyDown", "keyUp"]) await tab.send("Input.dispatchKeyEvent", { type, key, code, modifiers })
    return tally(tab)
  }

  async function chooseTheCrossing() {
    await loadAfresh(tab)
    await tab.run(() => document.querySelector("#slate").focus())
    await press("ArrowUp", "ArrowUp")
  }

  for (const [layout, [a, d, z]] of Object.entries({ English: "adz", ...otherLayouts })) {
    await chooseTheCrossing()
    assert.equal(await press(a, "KeyA"), "11 1 4", `A doesn't bow across in ${layout}.`)
    assert.equal(await press(d, "KeyD"), "7 2 4", `D doesn't bow down in ${layout}.`)
    for (const held of [alt, ctrl, meta, shift]) await press(a, "KeyA", held)
    assert.equal(await press(z, "KeyZ"), "7 2 4", `Another key bows in ${layout}.`)
    assert.equal(await press(z, "KeyZ", ctrl), "11 1 4", `Undo doesn't work in ${layout}.`)
    assert.equal(await press(z, "KeyZ", ctrl | shift), "7 2 4", `Redo doesn't work in ${layout}.`)
  }

  const advice = () => tab.run(() => document.querySelector("#advice")?.textContent)

  for (const [g, a, d] of ["gad", "пфв", "ПФВ", "айб", "γαδ"]) {
    await chooseTheCrossing()
    await press(a, "KeyA")
    for (const number of [4, 3, 2, 1]) {
      await press(g, "KeyG")
      const words = await advice()
      assert.ok(words?.includes(` ${number} stroke`), `${g} doesn't ask Grandmother.`)
      await (words.includes("across") ? press(a, "KeyA") : press(d, "KeyD"))
    }
    assert.equal(await tally(tab), "1 5 4")
  }

  // A Latin layout goes by its letters, such as the French A and Dvorak's D.
  await chooseTheCrossing()
  for (const key of otherLatinKeys) {
    for (const code of ["KeyA", "KeyD"]) assert.equal(await press(key, code), "7 0 4", `${key} bows.`)
    await press(key, "KeyG")
    assert.equal(await advice(), undefined, `${key} asks Grandmother.`)
  }
  assert.equal(await press("a", "KeyQ"), "11 1 4")
  assert.equal(await press("d", "KeyH"), "7 2 4")
  await press("g", "KeyU")
  assert.ok(await advice())
})
