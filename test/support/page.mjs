// Opens the built site in Chromium, in real time, for what a page test can't arrange or hear.
import { spawn } from "node:child_process"
import { once } from "node:events"
import { mkdtemp, readFile, rm } from "node:fs/promises"
import { createServer } from "node:http"
import { tmpdir } from "node:os"
import { extname, join } from "node:path"
import { setTimeout as sleep } from "node:timers/promises"

const types = { ".html": "text/html", ".js": "text/javascript", ".css": "text/css", ".svg": "image/svg+xml" }
const time_limit_ms = 240_000

async function serve(request, response) {
  const { pathname } = new URL(request.url, "http://127.0.0.1")
  const file = join(process.env.SITE, pathname === "/" ? "index.html" : pathname)
  const body = await readFile(file).catch(() => null)
  response.writeHead(body ? 200 : 404, { "content-type": types[extname(file)] ?? "text/plain" }).end(body)
}

// Returns a function that sends one command of the DevTools protocol.
function connect(chromium) {
  const waiting = []
  let unread = ""
  chromium.stdio[4].setEncoding("utf8").on("data", text => {
    const messages = (unread + text).split("\0")
    unread = messages.pop()
    for (const { id, result, error } of messages.map(message => JSON.parse(message))) {
      if (error) waiting[id].reject(new Error(error.message))
      else waiting[id]?.resolve(result)
    }
  })

  return (method, params, sessionId) => new Promise((resolve, reject) => {
    const id = waiting.push({ resolve, reject }) - 1
    chromium.stdio[3].write(JSON.stringify({ id, method, params, sessionId }) + "\0")
  })
}

class Page {
  has_touch_screen = false

  constructor(origin, send) {
    this.origin = origin
    this.send = send
  }

  // Runs a function in the page. This doesn't count as the person's doing.
  async run(code, ...values) {
    const expression = `(${code})(...${JSON.stringify(values)})`
    const reply = await this.send("Runtime.evaluate", { expression, returnByValue: true, awaitPromise: true })
    if (reply.exceptionDetails) throw new Error(reply.result.description)
    return reply.result.value
  }

  async until(what, code, ...values) {
    const deadline = Date.now() + time_limit_ms / 4
    while (!(await this.run(code, ...values))) {
      if (Date.now() > deadline) throw new Error(`Gave up waiting until ${what}.`)
      await sleep(50)
    }
  }

  shows(selector) { return this.until(`${selector} shows`, it => !!document.querySelector(it), selector) }

  async visit(address) {
    await this.send("Page.navigate", { url: this.origin + address })
    await this.shows("canvas")
  }

  // This mustn't scroll to the element, or a test could press what a player can't get to.
  middle_of(selector) {
    return this.run(it => {
      const { x, y, width, height } = document.querySelector(it).getBoundingClientRect()
      return { x: x + width / 2, y: y + height / 2 }
    }, selector)
  }

  mouse(type, point, clickCount = 1) {
    return this.send("Input.dispatchMouseEvent", { type, ...point, button: "left", clickCount })
  }

  async click(selector, count = 1) {
    const point = await this.middle_of(selector)
    await this.mouse("mousePressed", point, count)
    await this.mouse("mouseReleased", point, count)
  }

  key(type, key) { return this.send("Input.dispatchKeyEvent", { type, key }) }

  texts(selector) { return this.run(it => [...document.querySelectorAll(it)].map(each => each.textContent), selector) }

  async frames(count) {
    for (let frame = 0; frame < count; frame++) await this.run(() => new Promise(requestAnimationFrame))
  }

  // Without a GPU, painting takes most of each frame.
  skip_painting() {
    return this.run(() => {
      for (const name of ["drawImage", "fill", "fillRect", "stroke"]) CanvasRenderingContext2D.prototype[name] = () => {}
    })
  }

  resize(width, height) {
    return this.send("Emulation.setDeviceMetricsOverride", { width, height, deviceScaleFactor: 1, mobile: this.has_touch_screen })
  }

  // This comes before the window is given its size.
  add_touch_screen() {
    this.has_touch_screen = true
    return this.send("Emulation.setTouchEmulationEnabled", { enabled: true, maxTouchPoints: 5 })
  }

  // Each point is a finger, in pixels from the corner of what's in view.
  touch(type, points = []) {
    return this.send("Input.dispatchTouchEvent", { type, touchPoints: points.map((point, id) => ({ ...point, id })) })
  }
}

// Each call has a new browser, with a window of 320 by 568.
export async function with_page(steps) {
  const server = createServer(serve).listen(0, "127.0.0.1")
  await once(server, "listening")
  const origin = `http://127.0.0.1:${server.address().port}`
  const profile = await mkdtemp(join(tmpdir(), "breeze-"))
  const chromium = spawn(
    process.env.CHROME_PATH ?? process.env.CHROME ?? "chromium",
    [
      "--headless", "--remote-debugging-pipe", `--user-data-dir=${profile}`, "--mute-audio",
      "--autoplay-policy=document-user-activation-required", "--disable-background-networking",
      // As on a phone, a drag down past the top of a page reloads it.
      "--pull-to-refresh=1",
      // Chromium won't start as root with its sandbox on.
      ...(process.getuid() === 0 ? ["--no-sandbox"] : []),
    ],
    { stdio: ["ignore", "ignore", "ignore", "pipe", "pipe"], timeout: time_limit_ms },
  )
  const closed = new Promise(resolve => chromium.on("close", resolve))
  const send = connect(chromium)
  const drive = async () => {
    const { targetId } = await send("Target.createTarget", { url: "about:blank" })
    const { sessionId } = await send("Target.attachToTarget", { targetId, flatten: true })
    const page = new Page(origin, (method, params) => send(method, params, sessionId))
    await page.send("Page.enable")
    await page.resize(320, 568)
    await steps(page)
  }

  try {
    await Promise.race([drive(), closed.then(() => { throw new Error("Chromium stopped.") })])
  } finally {
    if (chromium.stdio[3].writable) send("Browser.close")
    await closed
    server.closeAllConnections()
    server.close()
    await rm(profile, { recursive: true, force: true, maxRetries: 10 })
  }
}
