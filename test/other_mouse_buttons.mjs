#!/usr/bin/env node
// A click pauses while another of the mouse's buttons is down, which a page test can't hold.
import assert from "node:assert/strict"
import { with_page } from "./support/page.mjs"
import { pause_button, wheat_77 } from "./support/player.mjs"

await with_page(async page => {
  for (const [held, bit] of [["right", 2], ["middle", 4]]) {
    await page.visit(wheat_77)
    const [field, pause] = [await page.middle_of("canvas"), await page.middle_of(pause_button)]
    for (const [type, point, button, buttons] of [
      ["mousePressed", field, held, bit],
      ["mouseMoved", pause, held, bit],
      ["mousePressed", pause, "left", bit + 1],
      ["mouseReleased", pause, "left", bit],
      ["mouseReleased", pause, held, 0],
    ]) await page.send("Input.dispatchMouseEvent", { type, ...point, button, buttons, clickCount: 1 })

    await page.frames(2)
    assert.deepEqual([held, await page.texts("dialog h2")], [held, ["Paused. The sun will wait."]])
  }
})
