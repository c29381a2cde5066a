// Serves a built site, and drives it in a real Chromium, on the real clock.
import { spawn } from "node:child_process"
import { once } from "node:events"
import { mkdtempSync, readFileSync, rmSync } from "node:fs"
import { createServer } from "node:http"
import { tmpdir } from "node:os"
import { extname, join } from "node:path"
import { setTimeout as sleep } from "node:timers/promises"

const types = { ".html": "text/html", ".js": "text/javascript", ".css": "text/css", ".svg": "image/svg+xml" }

// Any path that the site doesn't have is a blank page.
async function serve(site) {
  const server = createServer((request, response) => {
    const path = request.url === "/" ? "/index.html" : request.url
    let body = "<p>Elsewhere</p>"
    try { body = readFileSync(join(site, path)) } catch {}
    response.writeHead(200, { "content-type": types[extname(path)] ?? "text/html" }).end(body)
  })
  await once(server.listen(0, "127.0.0.1"), "listening")
  return server
}

export async function launch(site) {
  const server = await serve(site)
  const profile = mkdtempSync(join(tmpdir(), "chaos-"))
  const flags = ["--headless", "--no-sandbox", "--remote-debugging-pipe", `--user-data-dir=${profile}`]
  const chromium = spawn(process.env.CHROME_PATH ?? "chromium", flags, { stdio: ["ignore", "ignore", "ignore", "pipe", "pipe"] })

  const replies = new Map()
  let unread = "", sent = 0
  chromium.stdio[4].setEncoding("utf8").on("data", text => {
    const messages = (unread + text).split("\0")
    unread = messages.pop()
    for (const message of messages.map(it => JSON.parse(it))) replies.get(message.id)?.(message)
  })

  const call = (method, params = {}, sessionId) => new Promise((resolve, reject) => {
    replies.set(++sent, ({ result, error }) => error ? reject(new Error(`${method}: ${error.message}`)) : resolve(result))
    chromium.stdio[3].write(JSON.stringify({ id: sent, method, params, sessionId }) + "\0")
  })

  const { port } = server.address()
  const home = `http://127.0.0.1:${port}/`
  let opened = []

  return {
    home,
    anotherSite: `http://localhost:${port}/elsewhere`,

    // Each window is in sight. It begins with `save`, if that's given.
    async open(save) {
      const { targetId } = await call("Target.createTarget", { url: "about:blank", newWindow: true })
      const { sessionId } = await call("Target.attachToTarget", { targetId, flatten: true })
      opened.push(targetId)
      const window = new BrowserWindow((method, params) => call(method, params, sessionId))
      await window.send("Emulation.setDeviceMetricsOverride", { width: 1280, height: 800, deviceScaleFactor: 1, mobile: false })
      if (save) {
        await window.visit(`${home}blank`, "p")
        await window.run(`localStorage.setItem("children-of-chaos", ${JSON.stringify(JSON.stringify(save))})`)
      }
      await window.visit(home, "#force")
      return window
    },

    async closeWindows() {
      for (const targetId of opened) await call("Target.closeTarget", { targetId }).catch(() => {})
      opened = []
      await sleep(300)
    },

    async quit() {
      call("Browser.close").catch(() => {})
      await once(chromium, "exit")
      server.close()
      rmSync(profile, { recursive: true, force: true, maxRetries: 5 })
    },
  }
}

class BrowserWindow {
  constructor(send) { this.send = send }

  async run(expression) {
    const { result, exceptionDetails } = await this.send("Runtime.evaluate", { expression, returnByValue: true, awaitPromise: true })
    if (exceptionDetails) throw new Error(exceptionDetails.exception.description)
    return result.value
  }

  text(selector) { return this.run(`document.querySelector(${JSON.stringify(selector)})?.textContent ?? ""`) }

  saved() { return this.run(`JSON.parse(localStorage.getItem("children-of-chaos"))`) }

  async until(selector, words = "") {
    for (const deadline = Date.now() + 10_000; Date.now() < deadline; await sleep(10)) {
      const text = await this.text(selector).catch(() => "")
      if (text && text.includes(words)) return
    }
    throw new Error(`${selector} never said "${words}"`)
  }

  async visit(url, selector) {
    await this.send("Page.navigate", { url })
    await this.until(selector)
  }

  middleOf(selector) {
    return this.run(`{
      const box = document.querySelector(${JSON.stringify(selector)}).getBoundingClientRect();
      ({ x: box.x + box.width / 2, y: box.y + box.height / 2 })
    }`)
  }

  // A system numbers quick clicks in one place 1, 2, 3, 3 and so on.
  async clickAt(point, clickCount = 1) {
    for (const type of ["mousePressed", "mouseReleased"]) {
      await this.send("Input.dispatchMouseEvent", { type, ...point, button: "left", clickCount })
    }
  }

  async click(selector) { await this.clickAt(await this.middleOf(selector)) }

  async tapAt(point) {
    await this.send("Input.dispatchTouchEvent", { type: "touchStart", touchPoints: [point] })
    await this.send("Input.dispatchTouchEvent", { type: "touchEnd", touchPoints: [] })
  }
}
