#!/usr/bin/env node
// A zoom outlasts the menu that it was made in. On a zoomed field, fingers only move the view and tap
// buttons, and a pinch brings all of it back.
import assert from "node:assert/strict"
import { describe, test } from "node:test"
import { setTimeout as sleep } from "node:timers/promises"
import {
  basket_of, button, full_basket, locate, on_phone, pause_button, pour, pour_and_pause, pour_until_choice, reach,
  set_zoom, slide, tap, view_of, wheat_77, zoom_in, zoom_out,
} from "./support/player.mjs"

// What a finger on the field could change.
const state_of = page => page.run(() => ({
  basket: document.querySelector(".ledger div").textContent,
  height: document.querySelector(".breeze[aria-current=true]").textContent,
  sound: document.querySelector("[aria-label=Sound]").ariaPressed,
  panels: document.querySelectorAll("dialog, .choice").length,
}))

// A selector for each thing that a finger can land on.
const parts_of = page => page.run(() => [...document.querySelectorAll("canvas, .hud .panel, .hud button")].map(part => {
  let path = ""
  for (let it = part; it.localName !== "main"; it = it.parentNode) {
    path = ` > :nth-child(${[...it.parentNode.children].indexOf(it) + 1})${path}`
  }
  return `main${path}`
}))

// One finger rests on the part, and the other slides toward it. Chromium stops counting at 125 px
// apart, so this undoes a zoom of up to 2.4.
async function pinch_at(page, part) {
  const [point, { height }] = [await reach(page, part), await view_of(page)]
  const apart = share => [point, { x: point.x, y: point.y + (point.y < height / 2 ? share : -share) * height }]
  await slide(page, apart(0.45), apart(0.05))
}

// Both fingers land on the part, and slide apart.
async function spread_at(page, part) {
  const { x, y } = await reach(page, part)
  const inward = y < 375 ? 1 : -1
  await slide(page, [{ x: x - 12, y }, { x: x + 12, y }], [{ x: x - 12, y: y - 20 * inward }, { x, y: y + 350 * inward }])
}

// However far it's zoomed, and wherever the fingers land, dragging and pinching only move the view.
async function expect_way_back(page) {
  const before = await state_of(page)
  for (const [index, part] of (await parts_of(page)).entries()) {
    await set_zoom(page, [2.2, 1.1, 1.6][index % 3])
    await pinch_at(page, part)
    assert.deepEqual([part, (await view_of(page)).scale, await state_of(page)], [part, 1, before])
  }
}

async function carry_on(page) {
  await tap(page, button("Carry on"))
  await page.shows("main:not(:has(dialog))")
}

describe("zoom on the field", { concurrency: 2 }, () => {
  test("a pinch undoes a zoom from the pause menu, pours nothing, and lets fingers pour again", () => on_phone(wheat_77, async page => {
    await pour_and_pause(page)
    const at_pause = await basket_of(page)
    await zoom_in(page)
    await carry_on(page)
    await zoom_out(page)
    assert.deepEqual(await basket_of(page), at_pause)
    await pour(page)
  }))

  test("a pinch undoes a zoom from the first screen, and doesn't start the sun", () => on_phone("/", async page => {
    await zoom_in(page)
    await tap(page, button("Winnow wheat"))
    await page.shows(".hud")
    await sleep(1000)
    await zoom_out(page)
    await sleep(1500)
    assert.deepEqual([await page.texts(".clock"), await basket_of(page)], [["1:20"], full_basket])
  }))

  test("before the first pour, a pinch on any part only brings back the whole", () => on_phone(wheat_77, async page => {
    await expect_way_back(page)
    assert.deepEqual(await page.texts(".clock"), ["1:20"])
  }))

  test("Space pours at any zoom, and at the choice too a pinch only brings back the whole", () => on_phone(wheat_77, async page => {
    await set_zoom(page, 2.5)
    await pour_until_choice(page)
    await expect_way_back(page)
  }))

  test("a slight zoom is easy to miss, so a finger that can't pour is told why", () => on_phone(wheat_77, async page => {
    await set_zoom(page, 1.1)
    await tap(page, "canvas")
    assert.deepEqual(await page.texts(".advice"), ["Pinch to zoom out, and then pour."])
    await zoom_out(page)
    assert.doesNotMatch((await page.texts(".advice"))[0], /Pinch/)
  }))

  test("each button can be dragged to, and takes a tap once", () => on_phone(wheat_77, async page => {
    await set_zoom(page, 2.5)
    for (const name of ["Lower", "Raise", "Sound", "Pause and help"]) await tap(page, button(name))
    await page.shows("dialog")
    assert.deepEqual(await state_of(page), { basket: `In the basket${full_basket.join("")}`, height: "Middle", sound: "false", panels: 1 })
  }))

  test("after Carry on, dragging back to the pause button pours nothing", () => on_phone(wheat_77, async page => {
    await pour_and_pause(page)
    const at_pause = await basket_of(page)
    await zoom_in(page, 2.5)
    await carry_on(page)
    assert.equal((await locate(page, pause_button)).shows, false)
    await tap(page, pause_button)
    await page.shows("dialog")
    assert.deepEqual(await basket_of(page), at_pause)
  }))

  test("the pause button takes a tap while another finger has just dragged the field, or rests on it", () => on_phone(wheat_77, async page => {
    await set_zoom(page, 2.5)
    for (const dragged of [30, 0]) {
      await reach(page, pause_button)
      const resting = { x: 120 + dragged, y: 100 }
      await page.touch("touchStart", [{ x: 120, y: 100 }])
      if (dragged) await page.touch("touchMove", [resting])
      await page.frames(3)
      await page.touch("touchStart", [resting, await reach(page, pause_button)])
      await page.touch("touchEnd")
      await page.shows("dialog")
      await carry_on(page)
    }
  }))

  test("with no zoom, spreading two fingers on any part neither zooms, pauses nor chooses", () => on_phone(wheat_77, async page => {
    await pour_until_choice(page)
    for (const part of await parts_of(page)) {
      await spread_at(page, part)
      assert.deepEqual([part, (await view_of(page)).scale, (await state_of(page)).panels], [part, 1, 1])
    }
  }))
})
