#!/usr/bin/env node
// A browser takes a drag past the page's edge for Back or Reload. Someone who's looking around a
// zoomed page, or scrolling a menu, means neither.
import assert from "node:assert/strict"
import { setTimeout as sleep } from "node:timers/promises"
import { drag, on_phone, pour, press, set_zoom, slide, visit_of, wheat_77 } from "./support/player.mjs"

await on_phone(wheat_77, async page => {
  await pour(page)
  await set_zoom(page, 2)
  const visit = await visit_of(page)
  await slide(page, [{ x: 30, y: 200 }], [{ x: 190, y: 200 }])
  await sleep(1000)
  assert.deepEqual(await visit_of(page), visit)
})

// Two drags are enough to cross a view's width or height, so the last one begins at an edge.
async function expect_to_stay(page, surface, scale) {
  await set_zoom(page, scale)
  const visit = await visit_of(page)
  for (const way of [{ x: -750 }, { y: -750 }, { x: 750 }, { y: 750 }]) {
    for (let drags = 0; drags <= 2 * (scale - 1); drags++) await drag(page, surface, way)
    await sleep(700)
    assert.deepEqual([surface, way, await visit_of(page)], [surface, way, visit])
  }
}

await on_phone("/", page => expect_to_stay(page, ".title", 2))

await on_phone(wheat_77, async page => {
  await pour(page)
  await expect_to_stay(page, "canvas", 2)
  await press(page, "p")
  await page.shows("dialog")
  for (const scale of [1, 2]) await expect_to_stay(page, "dialog", scale)
  await press(page, "w")
  await page.shows(".outcome")
  for (const scale of [1, 2]) await expect_to_stay(page, ".outcome", scale)
})
