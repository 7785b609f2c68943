#!/usr/bin/env node
// Looks at pictures of the built page in forced colors, which a page test can't turn on.
import assert from "node:assert/strict"
import { after, test } from "node:test"
import { startBrowser } from "./support/chromium.mjs"

const browser = await startBrowser(process.env.SITE)
after(() => browser.close())

function testPage(title, steps) {
  for (const scheme of ["light", "dark"]) {
    for (const [width, height] of [[1280, 900], [375, 740]]) {
      test(`${title}, on ${scheme} at ${width}`, { timeout: 180_000 }, () => {
        return browser.withTab("/", () => {}, async tab => {
          const screen = { width, height, deviceScaleFactor: 1, mobile: false }
          await tab.send("Emulation.setDeviceMetricsOverride", screen)
          await tab.send("Emulation.setScrollbarsHidden", { hidden: true })
          await setColors(tab, scheme, "active")
          await tab.setSize(640)
          await steps(tab, scheme)
        })
      })
    }
  }
}

// The skin keeps still, so that two pictures can be compared.
function setColors(tab, scheme, forced) {
  const features = [
    { name: "forced-colors", value: forced },
    { name: "prefers-color-scheme", value: scheme },
    { name: "prefers-reduced-motion", value: "reduce" },
  ]
  return tab.send("Emulation.setEmulatedMedia", { features })
}

// Where each match that's laid out is, on the whole page.
function boxes(tab, selector) {
  return tab.run(css => [...document.querySelectorAll(css)]
    .map(element => element.getBoundingClientRect())
    .filter(box => box.width > 0)
    .map(({ x, y, width, height }) => ({ x, y: y + scrollY, width, height })), selector)
}

// The luminance of each pixel in a part of the page.
async function picture(tab, box) {
  const clip = { ...box, scale: 1 }
  const { data } = await tab.send("Page.captureScreenshot", { clip, captureBeyondViewport: true })
  return tab.run(async png => {
    const image = await createImageBitmap(new Blob([Uint8Array.from(atob(png), c => c.charCodeAt())]))
    const brush = new OffscreenCanvas(image.width, image.height).getContext("2d")
    brush.drawImage(image, 0, 0)
    const bytes = brush.getImageData(0, 0, image.width, image.height).data
    const light = at => (bytes[at] / 255) ** 2.2
    return Array.from({ length: bytes.length / 4 }, (_, i) => {
      return 0.2126 * light(4 * i) + 0.7152 * light(4 * i + 1) + 0.0722 * light(4 * i + 2)
    })
  }, data)
}

// That's by three to one, which WCAG asks of a graphic.
function standsOut(a, b) {
  return Math.max(a, b) + 0.05 >= 3 * (Math.min(a, b) + 0.05)
}

testPage("the board's edge shows, and so does each gauge's line, notch and bead", async tab => {
  const [paper] = await picture(tab, { x: 0, y: 0, width: 1, height: 1 })
  async function assertInked(name, x, y) {
    const pixels = await picture(tab, { x: Math.round(x) - 2, y: Math.round(y) - 2, width: 4, height: 4 })
    assert(pixels.some(pixel => standsOut(pixel, paper)), `${name} can't be seen`)
  }

  const [board] = await boxes(tab, ".board")
  await assertInked("the board's edge", board.x, board.y + board.height / 2)

  const [lines, notches, beads] =
    await Promise.all([".gauge", ".notch", ".bead"].map(css => boxes(tab, css)))
  assert(lines.length === 3 || lines.length === 6)
  for (const [i, line] of lines.entries()) {
    const [notch, bead] = [notches[i], beads[i]]
    const beadMiddle = bead.x + bead.width / 2
    await assertInked("a line", line.x + 4, line.y + line.height / 2)
    await assertInked("a notch", notch.x + notch.width / 2, notch.y)
    await assertInked("a bead", beadMiddle, bead.y + 2)

    // Tone 3 is in tune, and the others are high.
    assert(notch.x < beadMiddle)
    assert.equal(beadMiddle < notch.x + notch.width, i % 3 === 2)
  }
})

// Pictures a part with and without its own paint, and leaves what's inside it showing.
async function paintOf(tab, selector) {
  const [box] = await boxes(tab, selector)
  const corner = { ...box, width: Math.min(box.width, 120), height: Math.min(box.height, 120) }
  const setHidden = isHidden => tab.run((css, hides) => {
    const part = document.querySelector(css)
    part.style.visibility = hides ? "hidden" : ""
    for (const child of part.children) child.style.visibility = hides ? "visible" : ""
  }, selector, isHidden)

  const shown = await picture(tab, corner)
  await setHidden(true)
  const hidden = await picture(tab, corner)
  await setHidden(false)
  return shown.map((pixel, i) => [pixel, hidden[i]])
}

// Forced colors keep words and pictures, but drop the backgrounds and shadows that paint the rest.
testPage("every wordless part that's painted in plain colors stands out", async (tab, scheme) => {
  const parts = await tab.run(() => [...document.querySelectorAll("main :is(div, span)")]
    .filter(part => part.offsetWidth * part.offsetHeight > 0 && part.innerText.trim() === "")
    .map((part, i) => {
      part.dataset.part = i
      return { name: part.className, selector: `[data-part="${i}"]` }
    }))
  assert(parts.length >= 10)

  const faint = []
  for (const part of parts) {
    const paint = await paintOf(tab, part.selector)
    if (paint.filter(pair => standsOut(...pair)).length < 20) faint.push(part)
  }

  await setColors(tab, scheme, "none")
  const lost = []
  for (const { name, selector } of faint) {
    if ((await paintOf(tab, selector)).some(([shown, hidden]) => shown !== hidden)) lost.push(name)
  }

  assert.deepEqual(lost, [])
})
