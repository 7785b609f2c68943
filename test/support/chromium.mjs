// Serves the built site on the loopback address, and drives it in a headless Chromium.
import { spawn, spawnSync } from "node:child_process"
import { once } from "node:events"
import { mkdtemp, readFile, rm } from "node:fs/promises"
import { createServer } from "node:http"
import { tmpdir } from "node:os"
import { extname, join } from "node:path"

const contentTypes = {
  ".html": "text/html",
  ".css": "text/css",
  ".js": "text/javascript",
  ".mjs": "text/javascript",
  ".wasm": "application/wasm",
}

async function serve(folder) {
  const server = createServer(async (request, response) => {
    const path = new URL(request.url, "http://127.0.0.1").pathname.replace(/\/$/, "/index.html")
    const body = await readFile(join(folder, path)).catch(() => null)
    const type = contentTypes[extname(path)] ?? "application/octet-stream"
    response.writeHead(body ? 200 : 404, { "content-type": type }).end(body)
  })
  await once(server.listen(0, "127.0.0.1"), "listening")
  return server
}

function startChromium(profile) {
  const { CHROME, CHROME_PATH } = process.env
  const program = [CHROME, CHROME_PATH, "chromium", "chromium-browser", "google-chrome"]
    .find(name => name && !spawnSync(name, ["--version"]).error)
  if (!program) throw new Error("Put Chromium on the PATH, or pass --script-env CHROME_PATH.")

  const flags = ["--headless", "--remote-debugging-pipe", "--disable-background-networking"]
  flags.push("--window-size=1400,1100", `--user-data-dir=${profile}`)

  // Root can't have Chromium's own sandbox, here or in Stet's page tests.
  if (process.getuid() === 0) flags.push("--no-sandbox")
  return spawn(program, flags, { stdio: ["ignore", "ignore", "ignore", "pipe", "pipe"] })
}

// Returns a function that sends a command of the DevTools protocol, and waits for its result.
function connect(chromium) {
  const waiting = new Map()
  let lastId = 0
  let unread = ""
  chromium.stdio[4].setEncoding("utf8").on("data", text => {
    const messages = (unread + text).split("\0")
    unread = messages.pop()
    for (const reply of messages.map(message => JSON.parse(message))) waiting.get(reply.id)?.(reply)
  })
  chromium.on("exit", () => waiting.forEach(answer => answer({ error: { message: "it quit" } })))

  return async (method, params = {}, sessionId = undefined) => {
    const id = ++lastId
    chromium.stdio[3].write(JSON.stringify({ id, method, params, sessionId }) + "\0")
    const { result, error } = await new Promise(answer => waiting.set(id, answer))
    if (error) throw new Error(`Chromium failed at ${method}: ${error.message}`)
    return result
  }
}

class Tab {
  constructor(send) {
    this.send = send
  }

  // Calls a function inside the page.
  async run(code, ...values) {
    const { result, exceptionDetails } = await this.send("Runtime.evaluate", {
      expression: `(${code})(...${JSON.stringify(values)})`,
      awaitPromise: true,
      returnByValue: true,
    })
    if (exceptionDetails) throw new Error(exceptionDetails.exception.description)
    return result.value
  }

  texts(selector) {
    return this.run(css => [...document.querySelectorAll(css)].map(it => it.textContent), selector)
  }

  // `across` and `down` are shares of the element's width and height.
  async pointAt(selector, across = 0.5, down = 0.5) {
    const box = await this.run(css => {
      const element = document.querySelector(css)
      element.scrollIntoView({ block: "nearest" })
      return element.getBoundingClientRect().toJSON()
    }, selector)
    this.pointer = { x: box.x + across * box.width, y: box.y + down * box.height }
    await this.#useMouse("mouseMoved")
  }

  pointerDown() {
    this.button = "left"
    return this.#useMouse("mousePressed")
  }

  async pointerUp() {
    await this.#useMouse("mouseReleased")
    this.button = "none"
  }

  async click(selector) {
    await this.pointAt(selector)
    await this.pointerDown()
    await this.pointerUp()
  }

  // Moves the slider, and lets go of it.
  setSize(size) {
    return this.run(value => {
      const slider = document.querySelector(".size input")
      slider.value = value
      for (const type of ["input", "change"]) slider.dispatchEvent(new Event(type, { bubbles: true }))
      return new Promise(drawn => requestAnimationFrame(() => setTimeout(drawn)))
    }, size)
  }

  async #useMouse(type) {
    const event = { type, button: this.button, clickCount: 1, ...this.pointer }
    await this.send("Input.dispatchMouseEvent", event)
    await this.run(() => new Promise(drawn => requestAnimationFrame(() => setTimeout(drawn))))
  }
}

export async function startBrowser(site) {
  const profile = await mkdtemp(join(tmpdir(), "drum-"))
  const chromium = startChromium(profile)
  const send = connect(chromium)
  const server = await serve(site)

  return {
    // The tab has its own storage. `prepare` runs inside it, ahead of the page's own code.
    async withTab(address, prepare, use) {
      const context = await send("Target.createBrowserContext")
      const target = await send("Target.createTarget", { ...context, url: "about:blank" })
      const { sessionId } = await send("Target.attachToTarget", { ...target, flatten: true })
      const tab = new Tab((method, params) => send(method, params, sessionId))
      try {
        await tab.send("Page.enable")
        await tab.send("Page.addScriptToEvaluateOnNewDocument", { source: `(${prepare})()` })
        const url = `http://127.0.0.1:${server.address().port}${address}`
        await tab.send("Page.navigate", { url })
        await tab.run(async () => {
          while (!document.querySelector("#board")) await new Promise(requestAnimationFrame)
        })
        await use(tab)
      } finally {
        await send("Target.disposeBrowserContext", context)
      }
    },

    async close() {
      server.close()
      await Promise.allSettled([once(chromium, "exit"), send("Browser.close")])
      await rm(profile, { recursive: true, force: true, maxRetries: 10 })
    },
  }
}
