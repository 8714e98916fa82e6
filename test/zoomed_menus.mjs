#!/usr/bin/env node
// A player who has zoomed in on the pause menu or the result can drag or scroll to what they want.
import assert from "node:assert/strict"
import { setTimeout as sleep } from "node:timers/promises"
import { with_page } from "./support/page.mjs"
import {
  basket_of, carry_on, drag, end_of, full_basket, locate, on_phone, pause_button, pour, press, reach, scroll, set_zoom,
  slide, tap, view_of, visit_of, zoom_in, zoom_out,
} from "./support/player.mjs"

const evening = "/?crop=wheat&wind=77"
const low_window = [568, 232]
const [heading, weigh_now] = ["dialog h2", ".offer button"]
const [all_crops, start_over] = [1, 2].map(place => `dialog footer > button:nth-of-type(${place})`)
const play_again = start_over

const readings_of = page => page.texts(".clock, .ledger dd, .score, dialog h2")

async function pour_and_pause(page) {
  await pour(page)
  await sleep(2000)
  await tap(page, pause_button)
  await page.shows("dialog")
  await sleep(300)
}

// The pause menu.
await on_phone(evening, async page => {
  await pour_and_pause(page)
  const at_pause = await readings_of(page)
  await zoom_in(page, 2)
  for (const target of [heading, weigh_now, all_crops, carry_on]) await reach(page, target)
  assert.deepEqual(await readings_of(page), at_pause)

  // A drag that begins on a button moves the view, and doesn't press it.
  for (const button of [weigh_now, start_over]) {
    await drag(page, "dialog", { x: 60 })
    const [point, view] = [await reach(page, button), await view_of(page)]
    await slide(page, [point], [{ x: point.x + 60, y: point.y }])
    assert.ok((await view_of(page)).x < view.x - 30, `A drag from ${button} doesn't move the view.`)
    assert.deepEqual(await readings_of(page), at_pause)
  }

  // Two fingers drag it too.
  const view = await view_of(page)
  await slide(page, [{ x: 40, y: 100 }, { x: 120, y: 100 }], [{ x: 40, y: 160 }, { x: 120, y: 160 }])
  assert.ok((await view_of(page)).y < view.y - 30, "Two fingers don't move the view.")

  await tap(page, carry_on)
  await page.shows("main:not(:has(dialog))")
  await zoom_out(page)
})

// The result.
await on_phone(evening, async page => {
  await pour(page)
  await sleep(2000)
  await press(page, "w")
  await page.shows(":not(.dimmed) > .outcome")
  const weighed = await readings_of(page)
  await zoom_in(page, 2)
  for (const target of [".score", ".loss .cost", play_again]) await reach(page, target)
  assert.deepEqual(await readings_of(page), weighed)
  await tap(page, play_again)
  await sleep(1000)
  await zoom_out(page)
  assert.deepEqual([await page.texts(".clock"), await basket_of(page)], [["1:20"], full_basket])
})

// Help that scrolls as well.
await on_phone(evening, async page => {
  await pour_and_pause(page)
  await zoom_in(page, 2)
  for (const target of [end_of("dialog > ul > li:last-child"), carry_on, heading]) {
    assert.equal((await locate(page, target)).shows, false)
    await reach(page, target)
  }
}, low_window)

// With no zoom, only the help moves, however far it's dragged.
await on_phone(evening, async page => {
  await tap(page, pause_button)
  await page.shows("dialog")
  await sleep(300)
  const surroundings = async () =>
    [await visit_of(page), await view_of(page), await page.middle_of("dialog"), await page.middle_of("canvas"), await readings_of(page)]
  const before = await surroundings()
  for (const [target, y] of [[end_of("dialog > ul > li:last-child"), 200], [heading, -200]]) {
    assert.equal((await locate(page, target)).shows, false)
    for (let drags = 0; drags < 4; drags++) await drag(page, "dialog", { y })
    await sleep(700)
    assert.equal((await locate(page, target)).shows, true)
    assert.deepEqual(await surroundings(), before)
  }
}, low_window)

// A trackpad.
await with_page(async page => {
  await page.resize(1280, 720)
  await page.visit(evening)
  await page.skip_painting()
  await press(page, "p")
  await page.shows("dialog")
  await set_zoom(page, 2)
  const [at_pause, { x, y }] = [await readings_of(page), await view_of(page)]
  assert.deepEqual([x, y, (await locate(page, carry_on)).shows], [0, 0, false])
  await reach(page, carry_on, scroll)
  assert.deepEqual(await readings_of(page), at_pause)
})

// From the menu to the field, and back.
await on_phone(evening, async page => {
  await pour_and_pause(page)
  const at_pause = await basket_of(page)
  await zoom_in(page, 2.5)
  await tap(page, carry_on)
  await page.shows("main:not(:has(dialog))")
  assert.equal((await locate(page, pause_button)).shows, false)
  await tap(page, pause_button)
  await page.shows("dialog")
  assert.deepEqual(await basket_of(page), at_pause)
})
