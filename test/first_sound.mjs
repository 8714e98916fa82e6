#!/usr/bin/env node
// With sound on, someone who has opened a link hears their first pour. With it off, they hear nothing.
import assert from "node:assert/strict"
import { setTimeout as sleep } from "node:timers/promises"
import { with_page } from "./support/page.mjs"
import { wheat_77 } from "./support/player.mjs"

// This runs in the page, and keeps the loudest sample that has been sent to the speakers.
function listen() {
  window.loudest = 0
  const connect = AudioNode.prototype.connect
  AudioNode.prototype.connect = function (target) {
    if (target instanceof AudioDestinationNode) {
      const ear = connect.call(this, new AnalyserNode(this.context, { fftSize: 32768 }))
      const samples = new Float32Array(ear.fftSize)
      setInterval(() => {
        ear.getFloatTimeDomainData(samples)
        window.loudest = samples.reduce((most, it) => Math.max(most, Math.abs(it)), window.loudest)
      }, 100)
    }
    return connect.call(this, target)
  }
}

async function open_link(page, is_on) {
  await page.visit(wheat_77)
  if (!is_on) {
    await page.click("[aria-label=Sound]")
    await page.visit(wheat_77)
  }
  await page.shows(`[aria-label=Sound][aria-pressed=${is_on}]`)
  await page.run(listen)
}

async function expect_sound(page, is_on, when) {
  if (is_on) return page.until(`the wind is heard ${when}`, () => window.loudest > 0.001)
  await sleep(1500)
  assert.equal(await page.run(() => window.loudest), 0, `Something was heard ${when}.`)
}

const ways_to_pour = {
  "while the mouse is held": async page => page.mouse("mousePressed", await page.middle_of("canvas")),
  "while Space is held": page => page.key("keyDown", " "),
  "once a finger has lifted": async page => {
    await page.touch("touchStart", [await page.middle_of("canvas")])
    await sleep(1000)
    await page.touch("touchEnd")
  },
}

for (const [when, pour] of Object.entries(ways_to_pour)) {
  for (const is_on of [true, false]) {
    await with_page(async page => {
      await open_link(page, is_on)
      await pour(page)
      await expect_sound(page, is_on, when)
    })
  }
}

// Someone whose first press is to switch the sound off mustn't hear it while they do.
await with_page(async page => {
  await open_link(page, true)
  const button = await page.middle_of("[aria-label=Sound]")
  await page.mouse("mousePressed", button)
  await expect_sound(page, false, "while the sound button is held")
  await page.mouse("mouseReleased", button)
  await expect_sound(page, false, "once the sound is off")
})
