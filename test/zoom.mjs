#!/usr/bin/env node
// The menus and the result can be zoomed, for reading. Back on the field, a pinch brings all of it
// into view, and does nothing else.
import assert from "node:assert/strict"
import { setTimeout as sleep } from "node:timers/promises"
import { with_page } from "./support/page.mjs"

const full_basket = ["1,400 seeds", "1,000 husks"]
const pause_button = "[aria-label='Pause and help']"
const carry_on = "dialog .primary"

const view_of = page => page.run(() => {
  const { scale, offsetLeft, offsetTop, width, height } = visualViewport
  return { scale, x: offsetLeft, y: offsetTop, width, height }
})

const basket_of = page => page.texts(".ledger div:first-child dd")

// The fingers land one after another, slide together, and rest before they lift.
async function slide(page, from, to) {
  for (let count = 1; count <= from.length; count++) {
    await page.touch("touchStart", from.slice(0, count))
    await page.frames(2)
  }

  for (const share of [0.2, 0.4, 0.6, 0.8, 1]) {
    const between = (start, end) => start + (end - start) * share
    await page.touch("touchMove", from.map(({ x, y }, at) => ({ x: between(x, to[at].x), y: between(y, to[at].y) })))
  }

  await sleep(150)
  await page.touch("touchEnd")
  await page.frames(2)
}

// Drags the view until the element's middle is in it, and gives that point.
async function reach(page, selector) {
  for (let drags = 0; drags < 10; drags++) {
    const [middle, view] = [await page.middle_of(selector), await view_of(page)]
    const [x, y] = [middle.x - view.x, middle.y - view.y]
    if (x > 5 && x < view.width - 5 && y > 5 && y < view.height - 5) return { x, y }
    const center = { x: view.width / 2, y: view.height / 2 }
    const toward = (place, half) => Math.min(Math.max(2 * half - place, 5), 2 * half - 5)
    await slide(page, [center], [{ x: toward(x, center.x), y: toward(y, center.y) }])
  }

  assert.fail(`Dragging doesn't reach ${selector}.`)
}

async function tap(page, selector) {
  await page.touch("touchStart", [await reach(page, selector)])
  await page.touch("touchEnd")
  await page.frames(2)
}

async function zoom_in(page) {
  await slide(page, [{ x: 145, y: 300 }, { x: 245, y: 300 }], [{ x: 70, y: 300 }, { x: 320, y: 300 }])
  assert.ok((await view_of(page)).scale > 1.5, "Spreading two fingers doesn't zoom in.")
}

async function zoom_out(page) {
  const { width, height } = await view_of(page)
  const at = shares => shares.map(share => ({ x: width * share, y: height * share }))
  await slide(page, at([0.1, 0.9]), at([0.45, 0.55]))
  assert.equal((await view_of(page)).scale, 1, "A pinch doesn't zoom out.")
}

async function pour(page) {
  const before = await basket_of(page)
  await page.touch("touchStart", [{ x: 100, y: 400 }])
  await page.until("it pours", it => document.querySelector(".ledger dd").textContent !== it, before[0])
  await page.touch("touchEnd")
  await page.frames(2)
}

// What a finger on the field could change.
const state_of = page => page.run(() => ({
  basket: document.querySelector(".ledger div").textContent,
  height: document.querySelector(".breeze[aria-current=true]").textContent,
  sound: document.querySelector("[aria-label=Sound]").ariaPressed,
  panels: document.querySelectorAll("dialog, .choice").length,
}))

// A selector for each thing that a finger can land on.
const parts_of = page => page.run(() => [...document.querySelectorAll("canvas, .hud .panel, .hud button")].map(part => {
  let path = ""
  for (let it = part; it.localName !== "main"; it = it.parentNode) {
    path = ` > :nth-child(${[...it.parentNode.children].indexOf(it) + 1})${path}`
  }
  return `main${path}`
}))

// One finger rests on the part, and the other slides toward it. Chromium stops counting at 125 px
// apart, so this undoes a zoom of up to 2.4.
async function pinch_at(page, part) {
  const [point, { height }] = [await reach(page, part), await view_of(page)]
  const apart = share => [point, { x: point.x, y: point.y + (point.y < height / 2 ? share : -share) * height }]
  await slide(page, apart(0.45), apart(0.05))
}

// Both fingers land on the part, and slide apart.
async function spread_at(page, part) {
  const { x, y } = await reach(page, part)
  const inward = y < 375 ? 1 : -1
  await slide(page, [{ x: x - 12, y }, { x: x + 12, y }], [{ x: x - 12, y: y - 20 * inward }, { x, y: y + 350 * inward }])
}

async function set_zoom(page, pageScaleFactor) {
  await page.send("Emulation.setPageScaleFactor", { pageScaleFactor })
  await page.frames(3)
}

// However far it's zoomed, and wherever the fingers land, dragging and pinching only move the view.
async function expect_way_back(page) {
  const before = await state_of(page)
  for (const [index, part] of (await parts_of(page)).entries()) {
    await set_zoom(page, [2.2, 1.1, 1.6][index % 3])
    await pinch_at(page, part)
    assert.deepEqual([part, (await view_of(page)).scale, await state_of(page)], [part, 1, before])
  }
}

// After a pinch, Chromium sends no emulated touches to the tab's next page, so each visit has a browser.
const on_phone = (address, steps) => with_page(async page => {
  await page.add_touch_screen()
  await page.resize(390, 750)
  await page.visit(address)
  await page.skip_painting()
  await steps(page)
})

await on_phone("/?crop=wheat&wind=77", async page => {
  await pour(page)
  await tap(page, pause_button)
  await page.shows("dialog")
  const at_pause = await basket_of(page)
  await zoom_in(page)
  await tap(page, carry_on)
  await page.shows("main:not(:has(dialog))")
  await zoom_out(page)
  assert.deepEqual(await basket_of(page), at_pause)
  await pour(page)
})

await on_phone("/", async page => {
  await zoom_in(page)
  await tap(page, "[aria-label='Winnow wheat']")
  await page.shows(".hud")
  await sleep(1000)
  await zoom_out(page)
  await sleep(1500)
  assert.deepEqual([await page.texts(".clock"), await basket_of(page)], [["1:20"], full_basket])
  await expect_way_back(page)
  assert.deepEqual(await page.texts(".clock"), ["1:20"])

  // A slight zoom is easy to miss, so a finger that can't pour is told why.
  await set_zoom(page, 1.1)
  await tap(page, "canvas")
  assert.deepEqual(await page.texts(".advice"), ["Pinch to zoom out, and then pour."])
  await zoom_out(page)
  assert.doesNotMatch((await page.texts(".advice"))[0], /Pinch/)

  // While it's zoomed, each button can be dragged to, and takes a tap once.
  await set_zoom(page, 2.5)
  await tap(page, ".heights button:last-child")
  await tap(page, ".heights button:first-child")
  await tap(page, "[aria-label=Sound]")
  await tap(page, pause_button)
  await page.shows("dialog")
  assert.deepEqual(await state_of(page), { basket: `In the basket${full_basket.join("")}`, height: "Middle", sound: "false", panels: 1 })
  await tap(page, carry_on)

  // The pause button takes one while another finger rests on the field, or has just dragged it.
  for (const dragged of [0, 30]) {
    await reach(page, pause_button)
    const resting = { x: 120 + dragged, y: 100 }
    await page.touch("touchStart", [{ x: 120, y: 100 }])
    if (dragged) await page.touch("touchMove", [resting])
    await page.frames(3)
    await page.touch("touchStart", [resting, await reach(page, pause_button)])
    await page.touch("touchEnd")
    await page.shows("dialog")
    await tap(page, carry_on)
  }

  // The keyboard pours at any zoom.
  await page.key("keyDown", " ")
  await page.shows(".choice :not(.dimmed) > button")
  await page.key("keyUp", " ")
  await expect_way_back(page)

  // With no zoom, no part of the field gives any, and trying neither pauses nor chooses.
  for (const part of await parts_of(page)) {
    await spread_at(page, part)
    assert.deepEqual([part, (await view_of(page)).scale, (await state_of(page)).panels], [part, 1, 1])
  }

  await page.key("keyDown", "w")
  await page.key("keyUp", "w")
  await page.shows(":not(.dimmed) > .outcome")
  await zoom_in(page)
  await tap(page, ".outcome footer button:nth-child(2)")
  await page.shows(".hud")
  await sleep(1000)
  await zoom_out(page)
  assert.deepEqual(await basket_of(page), full_basket)
})
