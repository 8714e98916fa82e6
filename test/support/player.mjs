// What a player does and sees on a page that may be zoomed.
import assert from "node:assert/strict"
import { setTimeout as sleep } from "node:timers/promises"
import { with_page } from "./page.mjs"

export const wheat_77 = "/?crop=wheat&wind=77"
export const full_basket = ["1,400 seeds", "1,000 husks"]

export const phone = [390, 750]

// A small phone on its side, less the browser's bars.
export const low_window = [568, 232]

// A target is a selector, for that element's middle, or else one of these: the middle of the button
// with this name, or the end of an element's text.
export const button = name => ({ button: name })
const end_of = selector => ({ end_of: selector })

export const pause_button = "[aria-label='Pause and help']"
export const end_of_help = end_of("dialog > ul > li:last-child")

export const view_of = page => page.run(() => {
  const { scale, offsetLeft, offsetTop, width, height } = visualViewport
  return { scale, x: offsetLeft, y: offsetTop, width, height }
})

export const basket_of = page => page.texts(".ledger div:first-child dd")

// A reload or a step Back would change this.
export const visit_of = page => page.run(() => [location.href, performance.timeOrigin])

// The fingers land one after another, slide together, and rest before they lift.
export async function slide(page, from, to) {
  for (let count = 1; count <= from.length; count++) {
    await page.touch("touchStart", from.slice(0, count))
    await page.frames(2)
  }

  for (const share of [0.2, 0.4, 0.6, 0.8, 1]) {
    const between = (start, end) => start + (end - start) * share
    await page.touch("touchMove", from.map(({ x, y }, at) => ({ x: between(x, to[at].x), y: between(y, to[at].y) })))
  }

  await sleep(150)
  await page.touch("touchEnd")
  await page.frames(2)
}

// The part of an element that's in view, less a margin, in pixels from the view's corner.
async function part_in_view(page, selector) {
  const part = await page.run(it => {
    const [box, { offsetLeft, offsetTop, width, height }] = [document.querySelector(it).getBoundingClientRect(), visualViewport]
    return {
      left: Math.max(box.left - offsetLeft, 0) + 8, right: Math.min(box.right - offsetLeft, width) - 8,
      top: Math.max(box.top - offsetTop, 0) + 8, bottom: Math.min(box.bottom - offsetTop, height) - 8,
    }
  }, selector)
  assert.ok(part.left < part.right && part.top < part.bottom, `None of ${selector} is in view.`)
  return part
}

const clamp = (value, least, most) => Math.min(Math.max(value, least), most)

// Drags so as to look further right by x and further down by y, or as near that as there's room for.
// The finger lands on the surface, and never beside it.
export async function drag(page, surface, { x = 0, y = 0 }) {
  const [{ left, right, top, bottom }, { width, height }] = [await part_in_view(page, surface), await view_of(page)]
  const from = { x: clamp((width + x) / 2, left, right), y: clamp((height + y) / 2, top, bottom) }
  await slide(page, [from], [{ x: clamp(from.x - x, 2, width - 2), y: clamp(from.y - y, 2, height - 2) }])
}

// Scrolls as a trackpad does, with the pointer over the surface.
export async function scroll(page, surface, { x = 0, y = 0 }) {
  const [{ left, right, top, bottom }, { scale }] = [await part_in_view(page, surface), await view_of(page)]
  const pointer = { x: (left + right) / 2, y: (top + bottom) / 2 }
  await page.send("Input.dispatchMouseEvent", { type: "mouseWheel", ...pointer, deltaX: x * scale, deltaY: y * scale })
  await page.frames(6)
}

// Where a target is, from the view's corner, and whether it shows there.
export const locate = (page, target) => page.run(it => {
  const element = it.button
    ? [...document.querySelectorAll("button")].find(each => (each.ariaLabel ?? each.textContent) === it.button)
    : document.querySelector(it.end_of ?? it)
  const text = new Range()
  text.selectNodeContents(element)
  const box = it.end_of ? [...text.getClientRects()].at(-1) : element.getBoundingClientRect()
  const spot = { x: it.end_of ? box.right - 1 : box.x + box.width / 2, y: box.y + box.height / 2 }
  const { offsetLeft, offsetTop, width, height } = visualViewport
  const [x, y] = [spot.x - offsetLeft, spot.y - offsetTop]
  const is_in_dialog = !!element.closest("dialog")

  // A dialog can hide what it scrolls. The field's panels are never hit, since they let a press through.
  const is_hidden = is_in_dialog && !element.contains(document.elementFromPoint(spot.x, spot.y))
  return { x, y, is_in_dialog, shows: x > 5 && x < width - 5 && y > 5 && y < height - 5 && !is_hidden }
}, target)

// Drags or scrolls until the target shows, and gives that point.
export async function reach(page, target, move = drag) {
  for (let moves = 0; moves < 15; moves++) {
    const [{ x, y, is_in_dialog, shows }, { width, height }] = [await locate(page, target), await view_of(page)]
    if (shows) return { x, y }
    await move(page, is_in_dialog ? "dialog" : "main", { x: x - width / 2, y: y - height / 2 })
  }

  assert.fail(`No ${move.name} reaches ${JSON.stringify(target)}.`)
}

export async function tap(page, target) {
  await page.touch("touchStart", [await reach(page, target)])
  await page.touch("touchEnd")
  await page.frames(2)
}

// Spreads two fingers on the middle of the window, until it's zoomed at least this far.
export async function zoom_in(page, least_scale = 2.8) {
  const { width, height } = await view_of(page)
  const fingers = (apart, scale) => [-apart, apart].map(by => ({ x: (width + by) / 2 / scale, y: height * 0.4 / scale }))
  await page.touch("touchStart", fingers(100, 1).slice(0, 1))
  await page.touch("touchStart", fingers(100, 1))
  for (let apart = 100, scale = 1; scale < least_scale; apart += 10) {
    assert.ok(apart < width, "Spreading two fingers doesn't zoom in.")
    await page.touch("touchMove", fingers(apart, scale))
    await page.frames(2)
    scale = (await view_of(page)).scale
  }

  await sleep(150)
  await page.touch("touchEnd")
  await page.frames(2)
}

export async function zoom_out(page) {
  const { width, height } = await view_of(page)
  const at = shares => shares.map(share => ({ x: width * share, y: height * share }))
  await slide(page, at([0.1, 0.9]), at([0.45, 0.55]))
  assert.equal((await view_of(page)).scale, 1, "A pinch doesn't zoom out.")
}

export async function press(page, key) {
  await page.key("keyDown", key)
  await page.key("keyUp", key)
}

export async function pour(page) {
  const before = await basket_of(page)
  await page.touch("touchStart", [await page.middle_of("canvas")])
  await page.until("it pours", it => document.querySelector(".ledger dd").textContent !== it, before[0])
  await page.touch("touchEnd")
  await page.frames(2)
}

// Holds Space until the choice has come up, and its first second is over.
export async function pour_until_choice(page) {
  await page.key("keyDown", " ")
  await page.shows(".choice :not(.dimmed) > button")
  await page.key("keyUp", " ")
}

// Pours a little, lets it land, and taps the pause button.
export async function pour_and_pause(page) {
  await pour(page)
  await sleep(2000)
  await tap(page, pause_button)
  await page.shows("dialog")
  await sleep(300)
}

// Presses W, and waits out the result's first second.
export async function weigh(page) {
  await press(page, "w")
  await page.shows(":not(.dimmed) > .outcome")
}

export async function set_zoom(page, pageScaleFactor) {
  await page.send("Emulation.setPageScaleFactor", { pageScaleFactor })
  await page.frames(3)
}

// After a pinch, Chromium sends no emulated touches to the tab's next page, so each visit has a browser.
export const on_phone = (address, steps, [width, height] = phone) => with_page(async page => {
  await page.add_touch_screen()
  await page.resize(width, height)
  await page.visit(address)
  await page.skip_painting()
  await steps(page)
})
