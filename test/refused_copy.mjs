#!/usr/bin/env node
// If the browser refuses the clipboard, Challenge a friend shows the address to send.
import assert from "node:assert/strict"
import { with_page } from "./support/page.mjs"
import { pour_until_choice, weigh } from "./support/player.mjs"

const apology = "Couldn't copy. Send them this address:"

const status_of = page => page.run(() => document.querySelector(".challenge [role=status]").innerText)

const cut_off = page => page.run(() =>
  [...document.querySelectorAll("dialog, dialog *")]
    .filter(it => it instanceof HTMLElement)
    .filter(it => it.scrollWidth > it.clientWidth || it.getBoundingClientRect().right > innerWidth)
    .map(it => it.outerHTML.slice(0, 60)))

async function expect_sendable(page, address) {
  assert.equal(await status_of(page), `${apology}\n${address}`)
  assert.deepEqual(await cut_off(page), [])

  // Three clicks select a line of text.
  const before = await page.run(() => location.href)
  for (const count of [1, 2, 3]) await page.click(".challenge [role=status] *", count)
  assert.equal(await page.run(() => getSelection().toString().trim()), address)
  assert.equal(await page.run(() => location.href), before)
}

await with_page(async page => {
  await page.visit("/?crop=millet&wind=4321")
  await page.send("Browser.setPermission", { permission: { name: "clipboard-write" }, setting: "denied" })
  await pour_until_choice(page)
  await weigh(page)

  await page.click(".challenge button")
  await page.shows(".challenge [role=status] *")
  assert.equal(await status_of(page), `${apology}\n${page.origin}/?crop=millet&wind=4321`)
  assert.deepEqual(await cut_off(page), [])

  // Wherever the game is served from, what's shown is what would have been copied.
  await page.run(() => {
    const write = navigator.clipboard.writeText.bind(navigator.clipboard)
    navigator.clipboard.writeText = text => write(window.offered = text)
  })
  for (const place of ["/", "/games/index.html?from=a-friend#top", `/${"unbroken".repeat(20)}/`]) {
    await page.run(it => { window.offered = null; history.replaceState(null, "", it) }, place)
    await page.click(".challenge button")
    await page.until("the copy is refused", () => window.offered && !document.querySelector("[aria-busy=true]"))
    await expect_sendable(page, await page.run(() => window.offered))
  }

  // Without https there's only an older way to copy, which can be refused too.
  await page.run(() => {
    delete Navigator.prototype.clipboard
    document.execCommand = () => false
    history.replaceState(null, "", "/plain/")
  })
  await page.click(".challenge button")
  await page.until("the new address shows", () => document.querySelector(".challenge").innerText.includes("/plain/"))
  await expect_sendable(page, `${page.origin}/plain/?crop=millet&wind=4321`)
})
