#!/usr/bin/env node
// If the browser refuses the clipboard, Challenge a friend shows the address to send.
import assert from "node:assert/strict"
import { with_page } from "./support/page.mjs"

const apology = "Couldn't copy. Send them this address:"

const status_of = page => page.run(() => document.querySelector(".challenge [role=status]").innerText)

const cut_off = page => page.run(() =>
  [...document.querySelectorAll("dialog, dialog *")]
    .filter(it => it instanceof HTMLElement)
    .filter(it => it.scrollWidth > it.clientWidth || it.getBoundingClientRect().right > innerWidth)
    .map(it => it.outerHTML.slice(0, 60)))

await with_page(async page => {
  await page.visit("/?crop=millet&wind=4321")
  await page.send("Browser.setPermission", { permission: { name: "clipboard-write" }, setting: "denied" })
  await page.key("keyDown", " ")
  await page.shows(".choice")
  await page.key("keyUp", " ")
  await page.key("keyDown", "w")
  await page.key("keyUp", "w")
  await page.shows(":not(.dimmed) > .outcome")

  await page.click(".challenge button")
  await page.shows(".challenge [role=status] *")
  assert.equal(await status_of(page), `${apology}\n${process.env.URL}/?crop=millet&wind=4321`)
  assert.deepEqual(await cut_off(page), [])
})
