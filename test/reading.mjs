#!/usr/bin/env node
// Whatever the window and the zoom, dragging or scrolling shows every letter of the pause menu and the
// result, their buttons' included. Looking around changes nothing.
import assert from "node:assert/strict"
import { with_page } from "./support/page.mjs"
import {
  button, drag, low_window, on_phone, phone, pour_until_choice, press, reach, scroll, set_zoom, slide, view_of,
  visit_of, wheat_77,
} from "./support/player.mjs"

// This runs in the page. It notes each letter that shows now, and gives the texts that have one that
// hasn't yet, and the sides on which there's more of the dialog.
function look(is_first) {
  if (is_first) window.seen = new Set()
  const dialog = document.querySelector("dialog")
  const { offsetLeft, offsetTop, width, height } = visualViewport
  const view = new DOMRect(offsetLeft, offsetTop, width, height)
  const shows = (box, element) =>
    box.left >= view.left && box.right <= view.right && box.top >= view.top && box.bottom <= view.bottom
      && element.contains(document.elementFromPoint(box.x + box.width / 2, box.y + box.height / 2))

  const unread = new Set()
  const texts = document.createTreeWalker(dialog, NodeFilter.SHOW_TEXT)
  for (let text, count = 0; (text = texts.nextNode()); count++) {
    if (!text.parentElement.checkVisibility() || text.parentElement.closest(".sr-only")) continue
    for (const { index } of text.data.matchAll(/\S/g)) {
      const letter = new Range()
      letter.setStart(text, index)
      letter.setEnd(text, index + 1)
      if (shows(letter.getBoundingClientRect(), text.parentElement)) seen.add(`${count} ${index}`)
      if (!seen.has(`${count} ${index}`)) unread.add(text.data)
    }
  }

  const box = dialog.getBoundingClientRect()
  const more = {
    left: box.left < view.left, right: box.right > view.right,
    up: box.top < view.top || dialog.scrollTop > 0,
    down: box.bottom > view.bottom || dialog.scrollTop + dialog.clientHeight < dialog.scrollHeight - 1,
  }
  return { unread: [...unread], more }
}

const state_of = async page => [await visit_of(page), await page.texts(".clock, .ledger dd, dialog")]

// Goes to the dialog's top left corner, and then to and fro down it, until nothing is unread.
async function expect_readable(page, move, scale) {
  await set_zoom(page, 1)
  await set_zoom(page, scale)
  const [before, { width, height }] = [await state_of(page), await view_of(page)]
  const steps = { left: { x: -0.8 * width }, right: { x: 0.8 * width }, up: { y: -0.9 * height }, down: { y: 0.7 * height } }
  let found = await page.run(look, true)
  let moves = 0
  async function go(side) {
    assert.ok(++moves < 80, `At a zoom of ${scale}, a ${move.name} doesn't go ${side}.`)
    await move(page, "dialog", steps[side])
    found = await page.run(look, false)
  }

  for (const side of ["up", "left"]) while (found.more[side]) await go(side)
  for (let row = 0; ; row++) {
    const side = row % 2 ? "left" : "right"
    while (found.more[side]) await go(side)
    if (!found.more.down) break
    await go("down")
  }

  assert.deepEqual([found.unread, await state_of(page)], [[], before])
}

// Drags by one finger or two press no button that they begin or end on.
async function expect_nothing_pressed(page) {
  await set_zoom(page, 2)
  const before = await state_of(page)
  for (const name of await page.texts("dialog button")) {
    for (const path_of of [(on, off) => [[on], [off]], (on, off) => [[off], [on]], (on, off) => [[on, off], [off, { ...off, y: 2 * off.y - on.y }]]]) {
      const [on, { height }] = [await reach(page, button(name)), await view_of(page)]
      await slide(page, ...path_of(on, { x: on.x, y: on.y + (on.y < height / 2 ? 40 : -40) }))
      assert.deepEqual([name, await state_of(page)], [name, before])
    }
  }
}

// A second pass and an early stop give the result all of its parts.
async function in_both_dialogs(page, steps) {
  await pour_until_choice(page)
  await press(page, "a")
  await page.until("the heap is gathered", () => document.querySelector(".pass").textContent === "Pass 2")
  await press(page, "p")
  await page.shows("dialog .offer")
  await steps()
  await press(page, "w")
  await page.shows(":not(.dimmed) > .outcome .passes")
  await steps()
}

const by_finger = (size, steps) => on_phone(wheat_77, page => in_both_dialogs(page, () => steps(page)), size)

await Promise.all([
  by_finger(phone, page => expect_readable(page, drag, 3)),
  by_finger(low_window, page => expect_readable(page, drag, 2)),
  by_finger([320, 480], async page => { for (const scale of [1, 1.1, 1.7]) await expect_readable(page, drag, scale) }),
  by_finger(phone, expect_nothing_pressed),
  with_page(async page => {
    await page.visit(wheat_77)
    await page.skip_painting()
    await in_both_dialogs(page, async () => {
      for (const [width, height, scale] of [[1280, 720, 2], [1280, 720, 3], [640, 300, 1], [640, 300, 2.5]]) {
        await page.resize(width, height)
        await expect_readable(page, scroll, scale)
      }
    })
  }),
])
