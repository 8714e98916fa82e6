#!/usr/bin/env node
// A player who has zoomed in on the pause menu or the result can drag or scroll to what they want.
import assert from "node:assert/strict"
import { setTimeout as sleep } from "node:timers/promises"
import { with_page } from "./support/page.mjs"
import {
  basket_of, button, drag, end_of, full_basket, locate, low_window, on_phone, pause_button, pour, press, reach, scroll,
  set_zoom, slide, tap, view_of, visit_of, weigh, wheat_77, zoom_in, zoom_out,
} from "./support/player.mjs"

const heading = "dialog h2"

const readings_of = page => page.texts(".clock, .ledger dd, .score, dialog h2")

async function pour_and_pause(page) {
  await pour(page)
  await sleep(2000)
  await tap(page, pause_button)
  await page.shows("dialog")
  await sleep(300)
}

// The pause menu.
await on_phone(wheat_77, async page => {
  await pour_and_pause(page)
  const at_pause = await readings_of(page)
  await zoom_in(page, 2)
  for (const target of [heading, button("Weigh now"), button("All crops"), button("Carry on")]) await reach(page, target)
  assert.deepEqual(await readings_of(page), at_pause)

  // A drag that begins on a button moves the view, and doesn't press it.
  for (const target of [button("Weigh now"), button("Start over")]) {
    await drag(page, "dialog", { x: 60 })
    const [point, view] = [await reach(page, target), await view_of(page)]
    await slide(page, [point], [{ x: point.x + 60, y: point.y }])
    assert.ok((await view_of(page)).x < view.x - 30, `A drag from ${target.button} doesn't move the view.`)
    assert.deepEqual(await readings_of(page), at_pause)
  }

  // Two fingers drag it too.
  const view = await view_of(page)
  await slide(page, [{ x: 40, y: 100 }, { x: 120, y: 100 }], [{ x: 40, y: 160 }, { x: 120, y: 160 }])
  assert.ok((await view_of(page)).y < view.y - 30, "Two fingers don't move the view.")

  await tap(page, button("Carry on"))
  await page.shows("main:not(:has(dialog))")
  await zoom_out(page)
})

// The result.
await on_phone(wheat_77, async page => {
  await pour(page)
  await sleep(2000)
  await weigh(page)
  const weighed = await readings_of(page)
  await zoom_in(page, 2)
  for (const target of [".score", ".loss .cost", button("Play again")]) await reach(page, target)
  assert.deepEqual(await readings_of(page), weighed)
  await tap(page, button("Play again"))
  await sleep(1000)
  await zoom_out(page)
  assert.deepEqual([await page.texts(".clock"), await basket_of(page)], [["1:20"], full_basket])
})

// Help that scrolls as well.
await on_phone(wheat_77, async page => {
  await pour_and_pause(page)
  await zoom_in(page, 2)
  for (const target of [end_of("dialog > ul > li:last-child"), button("Carry on"), heading]) {
    assert.equal((await locate(page, target)).shows, false)
    await reach(page, target)
  }
}, low_window)

// With no zoom, only the help moves, however far it's dragged.
await on_phone(wheat_77, async page => {
  await tap(page, pause_button)
  await page.shows("dialog")
  await sleep(300)
  const surroundings = async () =>
    [await visit_of(page), await view_of(page), await page.middle_of("dialog"), await page.middle_of("canvas"), await readings_of(page)]
  const before = await surroundings()
  for (const [target, y] of [[end_of("dialog > ul > li:last-child"), 200], [heading, -200]]) {
    assert.equal((await locate(page, target)).shows, false)
    for (let drags = 0; drags < 4; drags++) await drag(page, "dialog", { y })
    await sleep(700)
    assert.equal((await locate(page, target)).shows, true)
    assert.deepEqual(await surroundings(), before)
  }
}, low_window)

// A trackpad.
await with_page(async page => {
  await page.resize(1280, 720)
  await page.visit(wheat_77)
  await page.skip_painting()
  await press(page, "p")
  await page.shows("dialog")
  await set_zoom(page, 2)
  const [at_pause, { x, y }] = [await readings_of(page), await view_of(page)]
  assert.deepEqual([x, y, (await locate(page, button("Carry on"))).shows], [0, 0, false])
  await reach(page, button("Carry on"), scroll)
  assert.deepEqual(await readings_of(page), at_pause)
})

// From the menu to the field, and back.
await on_phone(wheat_77, async page => {
  await pour_and_pause(page)
  const at_pause = await basket_of(page)
  await zoom_in(page, 2.5)
  await tap(page, button("Carry on"))
  await page.shows("main:not(:has(dialog))")
  assert.equal((await locate(page, pause_button)).shows, false)
  await tap(page, pause_button)
  await page.shows("dialog")
  assert.deepEqual(await basket_of(page), at_pause)
})
