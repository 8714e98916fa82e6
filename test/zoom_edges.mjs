#!/usr/bin/env node
// A browser takes a drag past the page's edge for Back or Reload. Someone who's looking around a
// zoomed page, or scrolling a menu, means neither.
import assert from "node:assert/strict"
import { describe, test } from "node:test"
import { setTimeout as sleep } from "node:timers/promises"
import {
  drag, end_of_help, locate, low_window, on_phone, pause_button, pour, press, set_zoom, tap, view_of, visit_of, weigh,
  wheat_77,
} from "./support/player.mjs"

// Two drags are enough to cross a view's width or height, so the last one begins at an edge.
async function expect_to_stay(page, surface, scale) {
  await set_zoom(page, scale)
  const visit = await visit_of(page)
  for (const way of [{ x: -750 }, { y: -750 }, { x: 750 }, { y: 750 }]) {
    for (let drags = 0; drags <= 2 * (scale - 1); drags++) await drag(page, surface, way)
    await sleep(700)
    assert.deepEqual([surface, way, await visit_of(page)], [surface, way, visit])
  }
}

describe("dragging past an edge", { concurrency: 2 }, () => {
  test("it doesn't leave the zoomed first screen", () => on_phone("/", page => expect_to_stay(page, ".title", 2)))

  test("it doesn't leave the zoomed field, or either dialog at any zoom", () => on_phone(wheat_77, async page => {
    await pour(page)
    await expect_to_stay(page, "canvas", 2)
    await press(page, "p")
    await page.shows("dialog")
    for (const scale of [1, 2]) await expect_to_stay(page, "dialog", scale)
    await weigh(page)
    for (const scale of [1, 2]) await expect_to_stay(page, ".outcome", scale)
  }))

  test("with no zoom, only the help moves, however far it's dragged", () => on_phone(wheat_77, async page => {
    await tap(page, pause_button)
    await page.shows("dialog")
    await sleep(300)
    const surroundings = async () => [
      await visit_of(page), await view_of(page), await page.middle_of("dialog"), await page.middle_of("canvas"),
      await page.texts(".clock, .ledger dd, dialog"),
    ]
    const before = await surroundings()
    for (const [target, y] of [[end_of_help, 200], ["dialog h2", -200]]) {
      assert.equal((await locate(page, target)).shows, false)
      for (let drags = 0; drags < 4; drags++) await drag(page, "dialog", { y })
      await sleep(700)
      assert.equal((await locate(page, target)).shows, true)
      assert.deepEqual(await surroundings(), before)
    }
  }, low_window))
})
