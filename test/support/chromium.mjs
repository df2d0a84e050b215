// Serves the built site and drives a real Chromium, for what the page tests' browser can't do.
import { spawn } from "node:child_process"
import { once } from "node:events"
import { mkdtempSync, readFileSync, rmSync } from "node:fs"
import { createServer } from "node:http"
import { tmpdir } from "node:os"
import { extname, join } from "node:path"
import { setTimeout as sleep } from "node:timers/promises"

const types = { ".html": "text/html", ".js": "text/javascript", ".css": "text/css", ".svg": "image/svg+xml" }

function serve(request, response) {
  const path = new URL(request.url, "http://site").pathname.replace(/\/$/, "/index.html")
  try {
    const body = readFileSync(join(process.env.SITE, path))
    response.writeHead(200, { "content-type": types[extname(path)] ?? "text/plain" }).end(body)
  } catch {
    response.writeHead(404).end()
  }
}

// Gives `steps` a way to start Chromium, always on the same new profile, and cleans up afterward.
export async function withProfile(steps) {
  const server = createServer(serve).listen(0, "127.0.0.1")
  await once(server, "listening")
  const profile = mkdtempSync(join(tmpdir(), "smitten-")), browsers = []
  try {
    await steps(async () => {
      browsers.push(new Browser(profile, `http://127.0.0.1:${server.address().port}`))
      return await browsers.at(-1).attach()
    })
  } finally {
    for (const browser of browsers) await browser.kill()
    server.close()
    rmSync(profile, { recursive: true, force: true, maxRetries: 5 })
  }
}

class Browser {
  #replies = new Map()
  #lastId = 0

  constructor(profile, origin) {
    this.origin = origin
    const flags = ["--headless", "--remote-debugging-pipe", "--mute-audio", `--user-data-dir=${profile}`]

    // Chromium won't start with its sandbox as root.
    if (process.getuid() === 0) flags.push("--no-sandbox")
    const stdio = ["ignore", "ignore", "ignore", "pipe", "pipe"]
    this.child = spawn(process.env.CHROME_PATH ?? "chromium", flags, { stdio, detached: true })
    this.exited = once(this.child, "exit")
    let unread = ""
    this.child.stdio[4].setEncoding("utf8").on("error", () => {}).on("data", text => {
      const messages = (unread + text).split("\0")
      unread = messages.pop()
      for (const message of messages.map(JSON.parse)) this.#replies.get(message.id)?.(message)
    })
  }

  async attach() {
    const { targetId } = await this.send("Target.createTarget", { url: "about:blank" })
    this.sessionId = (await this.send("Target.attachToTarget", { targetId, flatten: true })).sessionId
    return this
  }

  async send(method, params = {}) {
    const id = ++this.#lastId
    this.child.stdio[3].write(JSON.stringify({ id, method, params, sessionId: this.sessionId }) + "\0")
    const { result, error } = await new Promise(done => this.#replies.set(id, done))
    if (error) throw new Error(`${method}: ${error.message}`)
    return result
  }

  // Runs a function in the page, and gives its result.
  async run(inPage, ...values) {
    const expression = `(${inPage})(...${JSON.stringify(values)})`
    const reply = await this.send("Runtime.evaluate", { expression, awaitPromise: true, returnByValue: true })
    if (reply.exceptionDetails) throw new Error(reply.result.description)
    return reply.result.value
  }

  async until(inPage, ...values) {
    for (const deadline = Date.now() + 60_000; Date.now() < deadline; await sleep(20)) {
      if (await this.run(inPage, ...values)) return
    }

    throw new Error(`a minute went by without ${inPage}`)
  }

  text(selector) { return this.run(selector => document.querySelector(selector).textContent, selector) }

  // The finger is always halfway across a phone's screen. A time is in seconds.
  touch(type, y, timestamp) {
    return this.send("Input.dispatchTouchEvent", { type, timestamp, touchPoints: y ? [{ x: 195, y }] : [] })
  }

  async tap(y, milliseconds) {
    await this.touch("touchStart", y)
    await sleep(milliseconds)
    await this.touch("touchEnd")
  }

  async visit(address) {
    await this.send("Page.navigate", { url: this.origin + address })
    await this.until(() => !!document.querySelector(".ball"))
  }

  // Goes from the invitation to the moment when presses count. The balls are numbered from 0.
  async startBall(number) {
    await this.run(number => document.querySelectorAll(".ball")[number].click(), number)
    await this.until(() => !!document.querySelector(".greeting"))
    await this.until(() => {
      document.querySelector(".greeting button")?.click()
      return !document.querySelector(".greeting")
    })
    await sleep(600)
  }

  // Kills every one of its processes, with no chance to save anything.
  async kill() {
    if (this.child.exitCode === null && this.child.signalCode === null) process.kill(-this.child.pid, "SIGKILL")
    await this.exited
  }
}
