// Drives the built site in Chromium. A page test can't set the browser's font size, and this can.
import { deepStrictEqual } from "node:assert"
import { spawn } from "node:child_process"
import { once } from "node:events"
import { mkdtemp, readFile, rm } from "node:fs/promises"
import { createServer } from "node:http"
import { tmpdir } from "node:os"
import { extname, join } from "node:path"

const types = { ".html": "text/html", ".css": "text/css", ".js": "text/javascript", ".svg": "image/svg+xml" }

async function serve(folder) {
  const server = createServer(async (request, response) => {
    const { pathname } = new URL(request.url, "http://127.0.0.1")
    const file = join(folder, pathname === "/" ? "index.html" : pathname)
    const body = await readFile(file).catch(() => null)
    response.writeHead(body ? 200 : 404, { "content-type": types[extname(file)] ?? "text/plain" }).end(body)
  })

  await once(server.listen(0, "127.0.0.1"), "listening")
  return server
}

// Returns a function that sends one command of the DevTools protocol, and gives its result.
function connect(chromium) {
  const waiting = new Map()
  let lastId = 0, unread = ""

  // The pipes break when Chromium stops, which withChromium reports.
  for (const pipe of chromium.stdio.slice(3)) pipe.on("error", () => {})
  chromium.stdio[4].setEncoding("utf8").on("data", text => {
    const messages = (unread + text).split("\0")
    unread = messages.pop()
    for (const { id, result, error } of messages.map(message => JSON.parse(message))) {
      if (error) waiting.get(id)?.reject(new Error(error.message))
      else waiting.get(id)?.resolve(result)
    }
  })

  return (method, params = {}, sessionId) => new Promise((resolve, reject) => {
    waiting.set(++lastId, { resolve, reject })
    chromium.stdio[3].write(JSON.stringify({ id: lastId, method, params, sessionId }) + "\0")
  })
}

// Calls `use` with a function that opens the site as a new visitor.
export async function withChromium(use) {
  const server = await serve(process.env.SITE)
  const profile = await mkdtemp(join(tmpdir(), "snail-"))
  const flags = ["--headless", "--remote-debugging-pipe", `--user-data-dir=${profile}`]

  // As in Stet's own tests, Chromium's sandbox is only turned off for whoever asks.
  if (process.env.STET_NO_BROWSER_SANDBOX === "1") flags.push("--no-sandbox")
  const chromium = spawn(process.env.CHROME_PATH || "chromium", flags, {
    stdio: ["ignore", "ignore", "ignore", "pipe", "pipe"],
    timeout: 600_000,
  })

  const [send, exited] = [connect(chromium), once(chromium, "exit")]
  try {
    await Promise.race([
      use(screen => Tab.open(send, `http://127.0.0.1:${server.address().port}/`, screen)),
      exited.then(() => Promise.reject(new Error("Chromium stopped. As root, it needs STET_NO_BROWSER_SANDBOX=1."))),
    ])
  } finally {
    send("Browser.close")
    await exited
    server.close()
    await rm(profile, { recursive: true, force: true, maxRetries: 5 })
  }
}

// A screen is { font, width, height, isTouch }, in pixels.
class Tab {
  static async open(send, url, screen) {
    const { browserContextId } = await send("Target.createBrowserContext")
    const { targetId } = await send("Target.createTarget", { url: "about:blank", browserContextId })
    const { sessionId } = await send("Target.attachToTarget", { targetId, flatten: true })
    const tab = new Tab()
    tab.send = (method, params) => send(method, params, sessionId)
    tab.close = () => send("Target.disposeBrowserContext", { browserContextId })
    await tab.send("Emulation.setEmulatedMedia", { features: [{ name: "prefers-reduced-motion", value: "reduce" }] })
    await tab.send("Emulation.setTouchEmulationEnabled", { enabled: screen.isTouch })
    tab.load = async () => {
      await tab.send("Page.navigate", { url })
      while (!await tab.run(() => document.readyState === "complete" && !!document.querySelector(".member"))) {}
      await tab.show(screen)
    }

    await tab.load()
    return tab
  }

  async show(screen) {
    const { font, width, height, isTouch } = this.screen = screen
    await this.send("Emulation.setDeviceMetricsOverride", { width, height, deviceScaleFactor: 1, mobile: isTouch })
    await this.send("Page.setFontSizes", { fontSizes: { standard: font } })
    await this.settle()
    const found = await this.run(() => [getComputedStyle(document.documentElement).fontSize, matchMedia("(pointer: coarse)").matches])
    deepStrictEqual(found, [`${font}px`, isTouch])
  }

  // Runs a function in the page.
  async run(code, ...values) {
    const { result, exceptionDetails } = await this.send("Runtime.evaluate", {
      expression: `(${code})(...${JSON.stringify(values)})`,
      awaitPromise: true,
      returnByValue: true,
    })

    if (exceptionDetails) throw new Error(exceptionDetails.exception.description)
    return result.value
  }

  // The chart takes a few frames to follow its frame's size, so this waits until it's at rest.
  settle() {
    return this.run(async () => {
      for (let still = 0, last; still < 4;) {
        await new Promise(requestAnimationFrame)
        const now = JSON.stringify([".sheet", ".tree"].map(it => document.querySelector(it).getBoundingClientRect()))
        const isGliding = document.getAnimations().some(it => it instanceof CSSTransition)
        still = now === last && !isGliding ? still + 1 : 0
        last = now
      }
    })
  }

  // Presses each of these controls in turn, wherever it is. A name that ends in … is only its start.
  async press(...names) {
    for (const name of names) {
      await this.run(name => {
        const control = [...document.querySelectorAll("button, label, [role=button]")]
          .find(it => {
            const label = it.ariaLabel ?? it.textContent.trim()
            return name.endsWith("…") ? label.startsWith(name.slice(0, -1)) : label === name
          })
        if (!control) throw new Error(`there's no ${name}`)
        control.dispatchEvent(new MouseEvent("click", { bubbles: true }))
      }, name)

      await this.settle()
    }
  }
}
