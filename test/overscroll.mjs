#!/usr/bin/env node
// A browser takes a drag past the page's edge for Back or Reload. Someone who's looking around a
// zoomed page means neither.
import assert from "node:assert/strict"
import { setTimeout as sleep } from "node:timers/promises"
import { drag, on_phone, pour, press, set_zoom, slide, visit_of } from "./support/player.mjs"

await on_phone("/?crop=wheat&wind=77", async page => {
  await pour(page)
  await set_zoom(page, 2)
  const visit = await visit_of(page)
  await slide(page, [{ x: 30, y: 200 }], [{ x: 190, y: 200 }])
  await sleep(1000)
  assert.deepEqual(await visit_of(page), visit)
})

// At this zoom two drags reach an edge, so the third begins there.
async function expect_to_stay(page, surface) {
  await set_zoom(page, 2)
  const visit = await visit_of(page)
  for (const way of [{ x: -750 }, { y: -750 }, { x: 750 }, { y: 750 }]) {
    for (let drags = 0; drags < 3; drags++) await drag(page, surface, way)
    await sleep(700)
    assert.deepEqual([surface, way, await visit_of(page)], [surface, way, visit])
  }
}

await on_phone("/", page => expect_to_stay(page, ".title"))

await on_phone("/?crop=wheat&wind=77", async page => {
  await pour(page)
  await expect_to_stay(page, "canvas")
  await press(page, "p")
  await page.shows("dialog")
  await expect_to_stay(page, "dialog")
  await press(page, "w")
  await page.shows(".outcome")
  await expect_to_stay(page, ".outcome")
})
