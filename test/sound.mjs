#!/usr/bin/env node
// Listens to the built page. A page test can't hear Web Audio, and so stops at the Speaker port.
import assert from "node:assert/strict"
import { after, test } from "node:test"
import { startBrowser } from "./support/chromium.mjs"
import { fitMicrophone, listen } from "./support/ear.mjs"

// The mystery is a friend's rectangle of 20 cells by 13, whose tones have a formula.
const rectangle = [4, 400, 400, 2400, 400, 2400, 1700, 400, 1700]
const address = giftAddress(rectangle)
const rectanglePitches = [[1, 1], [2, 1], [1, 2], [3, 1], [2, 2]].map(([across, down]) => {
  const value = 4 - 2 * Math.cos(Math.PI * across / 20) - 2 * Math.cos(Math.PI * down / 13)
  return Math.round(inCents(1098.5 * Math.sqrt(value)))
})

const mute = "[aria-label=Mute]"
const [undo, redo] = [1, 2].map(place => `[aria-label=Steps] button:nth-child(${place})`)
const yourTone = i => `.tones li:nth-child(${i + 1}) .mode`
const mysteryTone = i => `.tones li:nth-child(${i + 1}) .wanted`
const together = i => `.tones li:nth-child(${i + 1}) .together`

const browser = await startBrowser(process.env.SITE)
after(() => browser.close())

function testPage(title, steps, page = address) {
  test(title, { timeout: 180_000 }, () => browser.withTab(page, fitMicrophone, steps))
}

function giftAddress(numbers) {
  return "/?drum=" + Buffer.from(numbers.flatMap(n => [n >> 8, n])).toString("base64url")
}

function inCents(frequency) {
  return 6900 + 1200 * Math.log2(frequency / 440)
}

function assertNear(heard, expected, tolerance) {
  const isNear = heard.every((value, i) => Math.abs(value - expected[i]) <= tolerance)
  assert(isNear && heard.length === expected.length, `heard [${heard}], and not [${expected}]`)
}

// A tone's score is its distance from the mystery's. None of these drums has one that's in tune.
async function scoredPitches(tab) {
  return (await tab.texts(".verdict")).map((verdict, i) => {
    const [, cents, side] = verdict.match(/^(\d+) cents (low|high)$/)
    return rectanglePitches[i] + (side === "low" ? -1 : 1) * cents
  })
}

// These pitches are heard, each within a twentieth of a cent, and no others are.
async function assertHeard(tab, pitches) {
  const { loudness, frequencies } = await listen(tab)
  assertNear(frequencies.map(inCents), pitches, 0.05)
  assert(0.05 < loudness && loudness < 1, `${loudness} is too faint, or would be clipped`)
  return frequencies
}

async function assertSilentAfter(tab, takes) {
  for (let take = 0; take < takes; take++) await listen(tab)
  assert.equal((await listen(tab)).loudness, 0)
}

// This parts the round drum's pairs of equal tones, and doesn't let go.
async function pullRim(tab) {
  await tab.pointAt("#board", 0.8)
  await tab.pointerDown()
  await tab.pointAt("#board", 0.95, 0.3)
}

testPage("each tone of either drum is heard alone, as it's scored and listed", async tab => {
  const scored = await scoredPitches(tab)
  const [yours, wanted] = [await tab.texts(".yours"), await tab.texts(".wanted")]
  for (const [i, pitch] of rectanglePitches.entries()) {
    await tab.click(mysteryTone(i))
    assertNear(await assertHeard(tab, [pitch]), [parseInt(wanted[i])], 0.5)
    await tab.click(yourTone(i))
    assertNear(await assertHeard(tab, [scored[i]]), [parseInt(yours[i])], 0.5)
  }
})

testPage("a drag hums the scored tones, and letting go rings them till they die", async tab => {
  await pullRim(tab)
  const pulled = await scoredPitches(tab)
  await listen(tab)
  await assertHeard(tab, pulled)

  await tab.pointAt("#board", 0.6)
  const pushed = await scoredPitches(tab)
  assert.notDeepEqual(pushed, pulled)
  await listen(tab)
  await assertHeard(tab, pushed)

  await tab.pointerUp()
  await assertHeard(tab, pushed)
  await assertSilentAfter(tab, 7)
})

testPage("a second drag's hum lasts, though it begins while the drum still rings", async tab => {
  await pullRim(tab)
  await tab.pointerUp()
  await tab.click(undo)
  await pullRim(tab)
  for (let take = 0; take < 8; take++) await listen(tab)
  await assertHeard(tab, await scoredPitches(tab))
})

testPage("after Undo or Redo, nothing is left of the other drum's sound", async tab => {
  await pullRim(tab)
  await tab.pointerUp()
  const large = await scoredPitches(tab)
  await tab.click(".size input")
  const small = await scoredPitches(tab)
  assert.notDeepEqual(small, large)

  await tab.click(undo)
  await assertHeard(tab, large)
  await tab.click(redo)
  await assertHeard(tab, small)
})

testPage("Mute cuts off a tone that's ringing", async tab => {
  await tab.click(mysteryTone(0))
  await assertHeard(tab, [rectanglePitches[0]])
  await tab.click(mute)
  await assertSilentAfter(tab, 1)
})

testPage("a press brings the sound back after a phone has suspended it", async tab => {
  await tab.click(mysteryTone(0))
  await tab.run(() => { window.microphone.state = "suspended" })
  await assertSilentAfter(tab, 0)
  await tab.click(mysteryTone(1))
  await assertHeard(tab, [rectanglePitches[1]])
})

// The first take lets the last change settle.
async function assertHeld(tab, hertz, takes = 1) {
  await listen(tab)
  const heard = await listen(tab, takes)
  assertNear(heard.frequencies, hertz, 0.06)
  assert(0.2 < heard.loudness && heard.loudness < 1, `${heard.loudness} is too faint, or clipped`)
  return heard.swell
}

testPage("Together holds just two tones, which throb more slowly as they close", async tab => {
  await tab.click(together(0))
  await assertHeld(tab, [195.5, 220.0])
  for (let take = 0; take < 15; take++) await listen(tab)
  await assertHeld(tab, [195.5, 220.0])

  // Tones that are 1.4 Hz apart throb 7.6 times in eight takes.
  await tab.setSize(680)
  const swell = await assertHeld(tab, [194.1, 195.5], 8)
  const throbs = swell.filter((level, i) => level < 0.1 && swell[i - 1] >= 0.1).length
  assertNear([throbs], [7.6], 1)

  await tab.click(together(1))
  await assertHeld(tab, [293.2, 308.8])
  await tab.click(mute)
  await assertSilentAfter(tab, 1)
  await tab.click(mute)
  await assertHeld(tab, [293.2, 308.8])
  await tab.click(together(1))
  await assertSilentAfter(tab, 1)
}, "/")

// The mystery is the round drum, so each Undo brings the two waves to one pitch at a new phase.
const circle = Array.from({ length: 120 }, (_, i) => [Math.cos, Math.sin].map(
  wave => Math.round(2000 + 1200 * wave(2 * Math.PI * i / 120))))

testPage("tones that slide to one pitch are steady and as loud, however they meet", async tab => {
  await tab.click("dialog .choices button:nth-child(2)")
  await tab.click(together(0))
  const [level] = await assertHeld(tab, [220.0])
  for (const size of [580, 590, 610, 620, 630]) {
    await tab.setSize(size)
    await listen(tab)
    await tab.click(undo)
    const swell = await assertHeld(tab, [220.0])
    assertNear(swell, swell.map(() => level), 0.001)
  }
}, giftAddress([circle.length, ...circle.flat()]))
