#!/usr/bin/env node
// A browser takes a drag past the page's edge for Back or Reload. Someone who's looking around a
// zoomed page means neither.
import assert from "node:assert/strict"
import { setTimeout as sleep } from "node:timers/promises"
import { on_phone, pour, set_zoom, slide } from "./support/player.mjs"

const visit_of = page => page.run(() => [location.href, performance.timeOrigin])

await on_phone("/?crop=wheat&wind=77", async page => {
  await pour(page)
  await set_zoom(page, 2)
  const visit = await visit_of(page)
  await slide(page, [{ x: 30, y: 200 }], [{ x: 190, y: 200 }])
  await sleep(1000)
  assert.deepEqual(await visit_of(page), visit)
})
