#!/usr/bin/env node
// Makes the browser's sound throw, which a page test can't do, and plays on.
import assert from "node:assert/strict"
import { click, load, loadAfresh, roundIn, swipe, tally, withTab } from "./support/playing.mjs"

// The next three functions run in the browser.

// From now on, whichever part of Web Audio is named by `sound.broken` throws.
function rigSound() {
  window.sound = { broken: null, used: new Set(), errors: [], hasThrown: false, isHeard: false }
  addEventListener("error", event => sound.errors.push(event.message))
  addEventListener("unhandledrejection", event => sound.errors.push(String(event.reason)))

  function rigged(name, real) {
    const trap = how => (...values) => {
      sound.used.add(name)
      if (sound.broken === name) {
        sound.hasThrown = true
        throw new DOMException(`${name} is broken.`, "NotSupportedError")
      }
      if (name === "AudioNode.connect") sound.isHeard ||= values.flat().some(it => it instanceof AudioDestinationNode)
      return how(...values)
    }
    return new Proxy(real, { apply: trap(Reflect.apply), construct: trap(Reflect.construct) })
  }

  const isAudio = name => /^(Base)?Audio/.test(name) || (/Node$/.test(name) && AudioNode.isPrototypeOf(window[name]))
  for (const type of Object.getOwnPropertyNames(window).filter(isAudio)) {
    const { constructor, ...members } = Object.getOwnPropertyDescriptors(window[type].prototype)
    for (const [name, member] of Object.entries(members)) {
      for (const part of ["value", "get", "set"]) {
        if (typeof member[part] === "function") member[part] = rigged(`${type}.${name}`, member[part])
      }
      Object.defineProperty(window[type].prototype, name, member)
    }
    window[type] = rigged(type, window[type])
  }
}

function look() {
  return {
    errors: sound.errors,
    words: document.body.innerText,
    camels: document.querySelector("#camels").ariaLabel,
    drawing: document.querySelector("#drawing-0").outerHTML,

    // Stet's own entry has the time of the visit.
    saved: [localStorage, sessionStorage]
      .map(area => Object.entries(area).filter(([key]) => !key.startsWith("stet:")).sort()),
  }
}

// What the sound has done since this was last called.
function listen() {
  const { hasThrown, isHeard } = sound
  sound.hasThrown = sound.isHeard = false
  return { hasThrown, isHeard }
}

await withTab(async tab => {
  const breakOnly = part => tab.run(name => { sound.broken = name }, part)

  async function begin() {
    await loadAfresh(tab)
    await tab.run(rigSound)
  }

  await begin()
  const cousinStrokes = (await roundIn(tab)).cousin_strokes.map(({ at, direction }) => [at.x, at.y, direction])

  // There's no sound from the first note on.
  await breakOnly("AudioContext")
  await swipe(tab, 0, -1, "across")
  assert.equal(await tally(tab), "11 1 4")
  assert.deepEqual((await tab.run(look)).errors, [])
  await load(tab)
  assert.equal(await tally(tab), "11 1 4")

  // It fails when the lullaby is to begin.
  await begin()
  for (const stroke of cousinStrokes.slice(0, 3)) await swipe(tab, ...stroke)
  await breakOnly("OscillatorNode")
  await swipe(tab, ...cousinStrokes[3])
  assert.equal(await tally(tab), "1 4 4")
  const { errors, words, camels } = await tab.run(look)
  assert.deepEqual(errors, [])
  assert.equal(camels, "The calf is nursing")
  assert.match(words, /So, four each\./)

  // Copies the cousin and presses Mute, with a part broken at some of those five steps. Returns how
  // things stood after each.
  async function play(part, brokenSteps) {
    await begin()
    const seen = []
    for (const [step, stroke] of [...cousinStrokes, null].entries()) {
      await breakOnly(brokenSteps.includes(step) ? part : null)
      await (stroke ? swipe(tab, ...stroke) : click(tab, "Mute"))
      seen.push(await tab.run(look))
      const { hasThrown, isHeard } = await tab.run(listen)
      assert.equal(isHeard, stroke !== null && !hasThrown, `Step ${step} sounds wrong with ${part} broken.`)
    }
    return seen
  }

  // Whichever part fails, and whenever, all goes as it does with sound.
  const usual = await play(null, [])
  for (const part of await tab.run(() => [...sound.used])) {
    for (const brokenSteps of [[0, 1, 4], [1, 3, 4]]) {
      assert.deepEqual(await play(part, brokenSteps), usual, `It matters that ${part} fails at steps ${brokenSteps}.`)
    }
  }
})
