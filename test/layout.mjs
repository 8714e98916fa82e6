#!/usr/bin/env node
// In each size of window and text that README.md names, everything on the field is wholly in view,
// with nothing over anything else or over the basket. A page test can't set the browser's text size.
import assert from "node:assert/strict"
import { with_page } from "./support/page.mjs"
import { button, phone, pour_until_choice, tap, wheat_77 } from "./support/player.mjs"

// This runs in the page, and says what's wrong with the field, and how large each thing's text is.
function survey() {
  const all = (selector, within = document) => [...within.querySelectorAll(selector)]
  const name_of = element => element.ariaLabel ?? (element.classList[0] || element.textContent)
  const thing = element => ({ name: name_of(element), box: element.getBoundingClientRect() })
  const faults = []

  // A line of text is measured by its middle half, since its box has room to spare.
  const texts_in = element => [element, ...all("*", element)]
    .flatMap(it => [...it.childNodes].filter(node => node instanceof Text))
    .flatMap(node => {
      const range = new Range()
      range.selectNode(node)
      return [...range.getClientRects()]
        .map(({ x, y, width, height }) => ({ name: node.data, box: new DOMRect(x, y + height / 4, width, height / 2) }))
    })

  function check(outer, things) {
    for (const [index, { name, box }] of things.entries()) {
      const beyond = Math.max(outer.box.left - box.left, box.right - outer.box.right, outer.box.top - box.top, box.bottom - outer.box.bottom)
      if (beyond > 0.1) faults.push(`${name} runs out of ${outer.name}`)
      for (const other of things.slice(0, index)) {
        const across = Math.min(box.right, other.box.right) - Math.max(box.left, other.box.left)
        const down = Math.min(box.bottom, other.box.bottom) - Math.max(box.top, other.box.top)
        if (across > 0.1 && down > 0.1) faults.push(`${name} is over ${other.name}`)
      }
    }
  }

  // All that the basket and its load sweep through, in meters, as the canvas was last told to draw them.
  const canvas = document.querySelector("canvas")
  const camera = new DOMMatrix().scale(canvas.clientWidth / canvas.width).multiply(canvas.getContext("2d").getTransform())
  const [from, to] = [{ x: -0.68, y: 3.2 }, { x: 0.15, y: 1.18 }].map(point => camera.transformPoint(point))
  const basket = { name: "the basket", box: new DOMRect(from.x, from.y, to.x - from.x, to.y - from.y) }

  const parts = all(".hud .panel, .controls button, .heights button")
  check({ name: "the window", box: thing(canvas).box }, [basket, ...parts.map(thing)])
  for (const part of all(".hud .panel, .hud button")) {
    const buttons = all("button", part)
    check(thing(part), [...texts_in(part), ...all("svg, meter", part).map(thing)])
    check(thing(part), buttons.map(thing))
  }

  if (document.querySelector("meter").clientWidth < 30) faults.push("the stream's meter is squeezed")
  return { faults, text_sizes: all(".hud *").map(it => parseFloat(getComputedStyle(it).fontSize)) }
}

async function measure(page, standard) {
  await page.send("Page.setFontSizes", { fontSizes: { standard } })
  return page.run(survey)
}

async function faults_at(page, width, height, larger_sizes) {
  await page.resize(width, height)
  await page.frames(2)
  const faults = []
  let usual
  for (const size of [16, ...larger_sizes]) {
    const found = await measure(page, size)
    usual ??= found
    if (found.text_sizes.some((it, at) => it < usual.text_sizes[at])) found.faults.push("some text has shrunk")
    faults.push(...found.faults.map(fault => `${width} by ${height}, at ${size} px: ${fault}`))
  }

  return faults
}

const height_of = page => page.texts(".breeze[aria-current=true]")

async function expect_phones_tidy(page) {
  assert.deepEqual([...await faults_at(page, ...phone, [20, 24]), ...await faults_at(page, 360, 700, [20, 24])], [])
}

await with_page(async page => {
  await page.add_touch_screen()
  await page.visit(wheat_77)
  await page.skip_painting()
  await tap(page, button("Raise"))
  await page.key("keyDown", " ")
  await page.shows("meter:not([value='0'])")
  await page.key("keyUp", " ")
  await expect_phones_tidy(page)
  assert.deepEqual(await height_of(page), ["High"])
  await tap(page, button("Lower"))
  assert.deepEqual(await height_of(page), ["Middle"])
  await pour_until_choice(page)
  await expect_phones_tidy(page)
})

const fits = ([width, height]) => [[320, 480], [480, 320], [568, 232]].some(least => width >= least[0] && height >= least[1])

// The styles change between each of these pairs, and are tightest beside them. layout.stet has the limits.
const widths = [320, 359, 360, 480, 568, 700, 701, 1150, 1151, 1920]
const heights = [232, 289, 290, 320, 480, 500, 501, 659, 660, 1080]

// These are spread evenly between, with more of them small.
const scattered = Array.from({ length: 40 }, (_, index) =>
  [[0.7549, 320, 2000], [0.5698, 232, 1300]].map(([step, least, most]) => Math.round(least * (most / least) ** (index * step % 1))))

const windows = [...widths.flatMap(width => heights.map(height => [width, height])), ...scattered].filter(fits)

// A pause keeps the field as it is, and then each reading is given its longest text.
async function expect_all_tidy(page) {
  await page.key("keyDown", "p")
  await page.shows("dialog")
  await page.run(() => {
    const longest = {
      ".figures dd": "100.0%", ".seeds": "1,400 seeds", ".husks": "1,000 husks", ".verdict": "Too weak",
      ".advice": "When the silver grass reaches you, hold Space or press and hold anywhere.",
    }
    for (const [selector, text] of Object.entries(longest)) {
      for (const element of document.querySelectorAll(selector)) element.firstChild.data = text
    }
  })

  const faults = []
  for (const [index, [width, height]] of windows.entries()) faults.push(...await faults_at(page, width, height, [17 + index % 7, 24]))
  assert.deepEqual(faults, [])

  // Even in a window that's too small for the rest, the pause button is clear.
  for (const [width, height] of [[280, 400], [320, 320], [360, 320], [480, 232], [568, 180]]) {
    assert.deepEqual((await faults_at(page, width, height, [24])).filter(fault => fault.includes("Pause and help")), [])
  }

  // Where there's room, the text does grow.
  await page.resize(1920, 1080)
  const [usual, large] = [await measure(page, 16), await measure(page, 24)]
  assert.deepEqual(large.text_sizes.filter((it, at) => it < 1.49 * usual.text_sizes[at]), [])
}

// A touch screen has larger text on its buttons, and no keys.
await Promise.all([true, false].flatMap(is_touch => [true, false].map(is_choosing => with_page(async page => {
  if (is_touch) await page.add_touch_screen()
  await page.visit("/?crop=barley&wind=5&weather=shifting")
  await page.skip_painting()
  if (is_choosing) await pour_until_choice(page)
  await expect_all_tidy(page)
}))))
