// What a player does and sees on a page that may be zoomed.
import assert from "node:assert/strict"
import { setTimeout as sleep } from "node:timers/promises"
import { with_page } from "./page.mjs"

export const full_basket = ["1,400 seeds", "1,000 husks"]
export const pause_button = "[aria-label='Pause and help']"
export const carry_on = "dialog .primary"

export const view_of = page => page.run(() => {
  const { scale, offsetLeft, offsetTop, width, height } = visualViewport
  return { scale, x: offsetLeft, y: offsetTop, width, height }
})

export const basket_of = page => page.texts(".ledger div:first-child dd")

// The fingers land one after another, slide together, and rest before they lift.
export async function slide(page, from, to) {
  for (let count = 1; count <= from.length; count++) {
    await page.touch("touchStart", from.slice(0, count))
    await page.frames(2)
  }

  for (const share of [0.2, 0.4, 0.6, 0.8, 1]) {
    const between = (start, end) => start + (end - start) * share
    await page.touch("touchMove", from.map(({ x, y }, at) => ({ x: between(x, to[at].x), y: between(y, to[at].y) })))
  }

  await sleep(150)
  await page.touch("touchEnd")
  await page.frames(2)
}

// The part of an element that's in view, less a margin, in pixels from the view's corner.
async function part_in_view(page, selector) {
  const part = await page.run(it => {
    const [box, { offsetLeft, offsetTop, width, height }] = [document.querySelector(it).getBoundingClientRect(), visualViewport]
    return {
      left: Math.max(box.left - offsetLeft, 0) + 8, right: Math.min(box.right - offsetLeft, width) - 8,
      top: Math.max(box.top - offsetTop, 0) + 8, bottom: Math.min(box.bottom - offsetTop, height) - 8,
    }
  }, selector)
  assert.ok(part.left < part.right && part.top < part.bottom, `None of ${selector} is in view.`)
  return part
}

const clamp = (value, least, most) => Math.min(Math.max(value, least), most)

// Drags so as to look further right by x and further down by y, or as near that as there's room for.
// The finger lands on the surface, and never beside it.
export async function drag(page, surface, { x = 0, y = 0 }) {
  const [{ left, right, top, bottom }, { width, height }] = [await part_in_view(page, surface), await view_of(page)]
  const from = { x: clamp((width + x) / 2, left, right), y: clamp((height + y) / 2, top, bottom) }
  await slide(page, [from], [{ x: clamp(from.x - x, 2, width - 2), y: clamp(from.y - y, 2, height - 2) }])
}

// Where an element's middle is, from the view's corner, and whether it shows there.
export async function locate(page, selector) {
  return page.run((it, middle) => {
    const { offsetLeft, offsetTop, width, height } = visualViewport
    const [x, y] = [middle.x - offsetLeft, middle.y - offsetTop]
    const element = document.querySelector(it)
    const is_in_dialog = !!element.closest("dialog")

    // A dialog can hide what it scrolls. The field's panels are never hit, since they let a press through.
    const is_hidden = is_in_dialog && !element.contains(document.elementFromPoint(middle.x, middle.y))
    return { x, y, is_in_dialog, shows: x > 5 && x < width - 5 && y > 5 && y < height - 5 && !is_hidden }
  }, selector, await page.middle_of(selector))
}

// Moves the view until the element's middle shows, and gives that point.
export async function reach(page, selector, move = drag) {
  for (let moves = 0; moves < 15; moves++) {
    const [{ x, y, is_in_dialog, shows }, { width, height }] = [await locate(page, selector), await view_of(page)]
    if (shows) return { x, y }
    await move(page, is_in_dialog ? "dialog" : "main", { x: x - width / 2, y: y - height / 2 })
  }

  assert.fail(`No ${move.name} reaches ${selector}.`)
}

export async function tap(page, selector) {
  await page.touch("touchStart", [await reach(page, selector)])
  await page.touch("touchEnd")
  await page.frames(2)
}

export async function zoom_in(page) {
  await slide(page, [{ x: 145, y: 300 }, { x: 245, y: 300 }], [{ x: 70, y: 300 }, { x: 320, y: 300 }])
  assert.ok((await view_of(page)).scale > 1.5, "Spreading two fingers doesn't zoom in.")
}

export async function zoom_out(page) {
  const { width, height } = await view_of(page)
  const at = shares => shares.map(share => ({ x: width * share, y: height * share }))
  await slide(page, at([0.1, 0.9]), at([0.45, 0.55]))
  assert.equal((await view_of(page)).scale, 1, "A pinch doesn't zoom out.")
}

export async function press(page, key) {
  await page.key("keyDown", key)
  await page.key("keyUp", key)
}

export async function pour(page) {
  const before = await basket_of(page)
  await page.touch("touchStart", [{ x: 100, y: 400 }])
  await page.until("it pours", it => document.querySelector(".ledger dd").textContent !== it, before[0])
  await page.touch("touchEnd")
  await page.frames(2)
}

export async function set_zoom(page, pageScaleFactor) {
  await page.send("Emulation.setPageScaleFactor", { pageScaleFactor })
  await page.frames(3)
}

// After a pinch, Chromium sends no emulated touches to the tab's next page, so each visit has a browser.
export const on_phone = (address, steps) => with_page(async page => {
  await page.add_touch_screen()
  await page.resize(390, 750)
  await page.visit(address)
  await page.skip_painting()
  await steps(page)
})
