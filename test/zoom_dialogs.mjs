#!/usr/bin/env node
// Whatever the window and the zoom, dragging or scrolling reaches every letter and button of the pause
// menu and the result. Looking around changes nothing.
import assert from "node:assert/strict"
import { describe, test } from "node:test"
import { setTimeout as sleep } from "node:timers/promises"
import { with_page } from "./support/page.mjs"
import {
  basket_of, button, drag, end_of_help, full_basket, locate, low_window, on_phone, phone, pour, pour_and_pause,
  pour_until_choice, press, reach, scroll, set_zoom, slide, tap, view_of, visit_of, weigh, wheat_77, zoom_in, zoom_out,
} from "./support/player.mjs"

// This runs in the page. It notes each letter that shows now, and gives the texts that have one that
// hasn't yet, and the sides on which there's more of the dialog.
function look(is_first) {
  if (is_first) window.seen = new Set()
  const dialog = document.querySelector("dialog")
  const { offsetLeft, offsetTop, width, height } = visualViewport
  const view = new DOMRect(offsetLeft, offsetTop, width, height)
  const shows = (box, element) =>
    box.left >= view.left && box.right <= view.right && box.top >= view.top && box.bottom <= view.bottom
      && element.contains(document.elementFromPoint(box.x + box.width / 2, box.y + box.height / 2))

  const unread = new Set()
  const texts = document.createTreeWalker(dialog, NodeFilter.SHOW_TEXT)
  for (let text, count = 0; (text = texts.nextNode()); count++) {
    if (!text.parentElement.checkVisibility() || text.parentElement.closest(".sr-only")) continue
    for (const { index } of text.data.matchAll(/\S/g)) {
      const letter = new Range()
      letter.setStart(text, index)
      letter.setEnd(text, index + 1)
      if (shows(letter.getBoundingClientRect(), text.parentElement)) seen.add(`${count} ${index}`)
      if (!seen.has(`${count} ${index}`)) unread.add(text.data)
    }
  }

  const box = dialog.getBoundingClientRect()
  const more = {
    left: box.left < view.left, right: box.right > view.right,
    up: box.top < view.top || dialog.scrollTop > 0,
    down: box.bottom > view.bottom || dialog.scrollTop + dialog.clientHeight < dialog.scrollHeight - 1,
  }
  return { unread: [...unread], more }
}

const state_of = async page => [await visit_of(page), await page.texts(".clock, .ledger dd, dialog")]

// Goes to the dialog's top left corner, and then to and fro down it, until nothing is unread.
async function expect_readable(page, move, scale) {
  await set_zoom(page, 1)
  await set_zoom(page, scale)
  const [before, { width, height }] = [await state_of(page), await view_of(page)]
  const steps = { left: { x: -0.8 * width }, right: { x: 0.8 * width }, up: { y: -0.9 * height }, down: { y: 0.7 * height } }
  let found = await page.run(look, true)
  let moves = 0
  async function go(side) {
    assert.ok(++moves < 80, `At a zoom of ${scale}, a ${move.name} doesn't go ${side}.`)
    await move(page, "dialog", steps[side])
    found = await page.run(look, false)
  }

  for (const side of ["up", "left"]) while (found.more[side]) await go(side)
  for (let row = 0; ; row++) {
    const side = row % 2 ? "left" : "right"
    while (found.more[side]) await go(side)
    if (!found.more.down) break
    await go("down")
  }

  assert.deepEqual([found.unread, await state_of(page)], [[], before])
}

// Drags by one finger or two press no button that they begin or end on.
async function expect_nothing_pressed(page) {
  await set_zoom(page, 2)
  const before = await state_of(page)
  for (const name of await page.texts("dialog button")) {
    for (const path_of of [(on, off) => [[on], [off]], (on, off) => [[off], [on]], (on, off) => [[on, off], [off, { ...off, y: 2 * off.y - on.y }]]]) {
      const [on, { height }] = [await reach(page, button(name)), await view_of(page)]
      await slide(page, ...path_of(on, { x: on.x, y: on.y + (on.y < height / 2 ? 40 : -40) }))
      assert.deepEqual([name, await state_of(page)], [name, before])
    }
  }
}

// A second pass and an early stop give the result all of its parts.
async function in_both_dialogs(page, steps) {
  await pour_until_choice(page)
  await press(page, "a")
  await page.until("the heap is gathered", () => document.querySelector(".pass").textContent === "Pass 2")
  await press(page, "p")
  await page.shows("dialog .offer")
  await steps()
  await press(page, "w")
  await page.shows(":not(.dimmed) > .outcome .passes")
  await steps()
}

const by_finger = (size, steps) => on_phone(wheat_77, page => in_both_dialogs(page, () => steps(page)), size)

describe("zoom in the pause menu and the result", { concurrency: 5 }, () => {
  test("dragging shows every letter on a phone", () => by_finger(phone, page => expect_readable(page, drag, 3)))

  test("dragging shows every letter in a low window", () => by_finger(low_window, page => expect_readable(page, drag, 2)))

  test("dragging shows every letter in the narrowest window, with little or no zoom", () => by_finger([320, 480], async page => {
    for (const scale of [1, 1.1, 1.7]) await expect_readable(page, drag, scale)
  }))

  test("scrolling shows every letter", () => with_page(async page => {
    await page.visit(wheat_77)
    await page.skip_painting()
    await in_both_dialogs(page, async () => {
      for (const [width, height, scale] of [[1280, 720, 2], [1280, 720, 3], [640, 300, 1], [640, 300, 2.5]]) {
        await page.resize(width, height)
        await expect_readable(page, scroll, scale)
      }
    })
  }))

  test("a drag presses no button", () => by_finger(phone, expect_nothing_pressed))

  test("two fingers zoom the menu, and one or two then move it, even from a button", () => on_phone(wheat_77, async page => {
    await pour_and_pause(page)
    const at_pause = await state_of(page)
    await zoom_in(page, 2)
    for (const target of ["dialog h2", button("Weigh now"), button("All crops"), button("Carry on")]) await reach(page, target)
    for (const name of ["Weigh now", "Start over"]) {
      await drag(page, "dialog", { x: 60 })
      const [point, view] = [await reach(page, button(name)), await view_of(page)]
      await slide(page, [point], [{ x: point.x + 60, y: point.y }])
      assert.ok((await view_of(page)).x < view.x - 30, `A drag from ${name} doesn't move the view.`)
    }

    const view = await view_of(page)
    await slide(page, [{ x: 40, y: 100 }, { x: 120, y: 100 }], [{ x: 40, y: 160 }, { x: 120, y: 160 }])
    assert.ok((await view_of(page)).y < view.y - 30, "Two fingers don't move the view.")
    assert.deepEqual(await state_of(page), at_pause)
  }))

  test("where the help scrolls too, dragging goes down to its end and back up", () => on_phone(wheat_77, async page => {
    await pour_and_pause(page)
    await zoom_in(page, 2)
    for (const target of [end_of_help, button("Carry on"), "dialog h2"]) {
      assert.equal((await locate(page, target)).shows, false)
      await reach(page, target)
    }
  }, low_window))

  test("two fingers zoom the result, and Play again can be reached and leaves a zoom that's undone", () => on_phone(wheat_77, async page => {
    await pour(page)
    await sleep(2000)
    await weigh(page)
    const weighed = await state_of(page)
    await zoom_in(page)
    for (const target of [".score", ".loss .cost", button("Play again")]) await reach(page, target)
    assert.deepEqual(await state_of(page), weighed)
    await tap(page, button("Play again"))
    await page.shows(".hud")
    await sleep(1000)
    await zoom_out(page)
    assert.deepEqual([await page.texts(".clock"), await basket_of(page)], [["1:20"], full_basket])
  }))
})
