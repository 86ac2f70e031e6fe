// Shows the built site in Chromium, for checks of its pixels, which a page test can't read.
import { spawn } from "node:child_process"
import { once } from "node:events"
import { mkdtemp, readFile, rm } from "node:fs/promises"
import { createServer } from "node:http"
import { tmpdir } from "node:os"
import { extname, join } from "node:path"

const types = { ".html": "text/html", ".js": "text/javascript", ".svg": "image/svg+xml" }

async function serve(folder) {
  const server = createServer(async (request, reply) => {
    const path = join(folder, new URL(request.url, "http://127.0.0.1").pathname)
    const body = await readFile(path).catch(() => null)
    reply.writeHead(body ? 200 : 404, { "content-type": types[extname(path)] ?? "text/plain" })
    reply.end(body)
  })

  await once(server.listen(0, "127.0.0.1"), "listening")
  return server
}

// Returns a function that sends a command of the DevTools protocol, and waits for its result.
function connect(browser) {
  const [commands, replies] = browser.stdio.slice(3)
  const waiting = new Map()
  let lastId = 0
  let unread = ""
  replies.setEncoding("utf8").on("data", chunk => {
    const messages = (unread + chunk).split("\0")
    unread = messages.pop()
    for (const message of messages.map(it => JSON.parse(it))) waiting.get(message.id)?.(message)
  })

  return async (method, params = {}, sessionId) => {
    const id = ++lastId
    commands.write(JSON.stringify({ id, method, params, sessionId }) + "\0")
    const { result, error } = await new Promise(resolve => waiting.set(id, resolve))
    if (error) throw new Error(`${method}: ${error.message}`)
    return result
  }
}

// Each tab is in a fresh browser.
async function openTab(toBrowser, address, { width, height, scheme, scale = 1 }) {
  const { browserContextId } = await toBrowser("Target.createBrowserContext")
  const { targetId } = await toBrowser("Target.createTarget", { url: "about:blank", browserContextId })
  const { sessionId } = await toBrowser("Target.attachToTarget", { targetId, flatten: true })
  const send = (method, params) => toBrowser(method, params, sessionId)

  // Calls `action` in the page.
  async function run(action, ...values) {
    const expression = `(${action})(...${JSON.stringify(values)})`
    const reply = await send("Runtime.evaluate", { expression, awaitPromise: true, returnByValue: true })
    if (reply.exceptionDetails) throw new Error(reply.exceptionDetails.exception.description)
    return reply.result.value
  }

  // The key is named as in "Shift+Home".
  async function press(name) {
    const [held, key] = name.split("+")
    const modifiers = { Ctrl: 2, Shift: 8 }[held]
    const windowsVirtualKeyCode = { Home: 36, a: 65 }[key]
    for (const type of ["rawKeyDown", "keyUp"]) {
      await send("Input.dispatchKeyEvent", { type, key, modifiers, windowsVirtualKeyCode })
    }
  }

  // Takes a picture of an element. Returns a function from a box in it to the
  // [red, green, blue] of each pixel in it.
  async function picture(selector) {
    await run(async () => { for (const _ of [1, 2]) await new Promise(requestAnimationFrame) })
    const { data } = await send("Page.captureScreenshot", { optimizeForSpeed: true })
    const { x, y, columns, bytes } = await run(decode, data, selector)
    const pixels = Buffer.from(bytes, "base64")
    return ({ left, top, right, bottom }) => {
      const colors = []
      for (let row = Math.ceil(top * scale); row < Math.floor(bottom * scale); row++) {
        for (let column = Math.ceil(left * scale); column < Math.floor(right * scale); column++) {
          const at = 4 * ((row - y) * columns + column - x)
          colors.push([...pixels.subarray(at, at + 3)])
        }
      }

      return colors
    }
  }

  await send("Emulation.setDeviceMetricsOverride", { width, height, deviceScaleFactor: scale, mobile: false })
  await send("Emulation.setEmulatedMedia", { features: [{ name: "prefers-color-scheme", value: scheme }] })
  await send("Emulation.setFocusEmulationEnabled", { enabled: true })
  await send("Page.navigate", { url: address })
  await run(async () => { while (!document.querySelector("main")) await new Promise(requestAnimationFrame) })
  return {
    run,
    press,
    picture,
    type: text => send("Input.insertText", { text }),
    close: () => toBrowser("Target.disposeBrowserContext", { browserContextId }),
  }
}

// This runs in the page. It returns the part of a PNG of the window that shows one element.
async function decode(png, selector) {
  const image = await createImageBitmap(new Blob([Uint8Array.from(atob(png), it => it.charCodeAt(0))]))
  const box = document.querySelector(selector).getBoundingClientRect()
  const [x, y, columns, rows] = [box.x, box.y, box.width, box.height].map(it => Math.round(it * devicePixelRatio))
  const canvas = new OffscreenCanvas(columns, rows).getContext("2d")
  canvas.drawImage(image, -x, -y)
  const bytes = new Uint8Array(canvas.getImageData(0, 0, columns, rows).data.buffer).toBase64()
  return { x, y, columns, bytes }
}

// Calls `use` with a function that opens a tab on the site, and then stops all that it started.
export async function withSite(use) {
  const server = await serve(process.env.SITE)
  const profile = await mkdtemp(join(tmpdir(), "braids-"))
  const flags = ["--headless", "--remote-debugging-pipe", `--user-data-dir=${profile}`]
  if (process.env.STET_NO_BROWSER_SANDBOX === "1") flags.push("--no-sandbox")
  const browser = spawn(process.env.CHROME ?? process.env.CHROME_PATH ?? "chromium", flags, {
    stdio: ["ignore", "ignore", "ignore", "pipe", "pipe"],
    timeout: 300_000,
  })

  const closed = once(browser, "close")
  const toBrowser = connect(browser)
  const address = `http://127.0.0.1:${server.address().port}/index.html`
  try {
    const stopped = closed.then(() => { throw new Error("Chromium stopped") })
    await Promise.race([use(screen => openTab(toBrowser, address, screen)), stopped])
  } finally {
    browser.kill()
    server.close()
    await closed
    await rm(profile, { recursive: true, force: true, maxRetries: 10 })
  }
}
