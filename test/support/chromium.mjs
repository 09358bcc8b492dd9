// Drives the built page in a real Chromium, for what a page test can't do, such as killing it.
import { spawn } from "node:child_process"
import { once } from "node:events"
import { mkdtempSync, readFileSync, rmSync } from "node:fs"
import { createServer } from "node:http"
import { tmpdir } from "node:os"
import { extname, join } from "node:path"
import { setTimeout as sleep } from "node:timers/promises"

const types = {
  ".html": "text/html",
  ".js": "text/javascript",
  ".css": "text/css",
  ".svg": "image/svg+xml",
}

// Serves the site until the script ends, and gives its address.
export async function serve(site = process.env.SITE) {
  const server = createServer((request, response) => {
    const file = join(site, request.url === "/" ? "index.html" : request.url)
    try {
      const body = readFileSync(file)
      response.writeHead(200, { "content-type": types[extname(file)] }).end(body)
    } catch {
      response.writeHead(404).end()
    }
  })
  await once(server.listen(0, "127.0.0.1").unref(), "listening")
  return `http://127.0.0.1:${server.address().port}/`
}

// Gives `use` a browser that has never seen the page, and leaves nothing of it behind.
export async function withBrowser(use) {
  const profile = mkdtempSync(join(tmpdir(), "landing-"))
  const browser = new Browser(profile)
  try {
    await browser.start()
    return await use(browser)
  } finally {
    await browser.kill()
    rmSync(profile, { recursive: true, maxRetries: 10 })
  }
}

// Gives each test its own browser. They mostly wait, so two run at a time.
export async function runTests(tests) {
  const remaining = Object.entries(tests).values()
  async function runRemaining() {
    for (const [title, test] of remaining) {
      await withBrowser(test).catch(error => {
        console.error(`failed: ${title}: ${error.message}`)
        process.exitCode = 1
      })
    }
  }

  await Promise.all([runRemaining(), runRemaining()])
}

class Browser {
  #profile
  #waiting = new Map()
  #sent = 0
  #process
  #session

  constructor(profile) {
    this.#profile = profile
  }

  async start() {
    const program = process.env.CHROME_PATH ?? process.env.CHROME ?? "chromium"
    const flags = ["--headless", "--no-sandbox", "--remote-debugging-pipe", "--window-size=1400,900"]
    this.#process = spawn(program, [...flags, `--user-data-dir=${this.#profile}`, "about:blank"], {
      detached: true,
      stdio: ["ignore", "ignore", "ignore", "pipe", "pipe"],
    })

    let unread = ""
    this.#process.stdio[4].setEncoding("utf8").on("error", () => {}).on("data", text => {
      const messages = (unread + text).split("\0")
      unread = messages.pop()
      for (const message of messages.map(JSON.parse)) this.#waiting.get(message.id)?.(message)
    })

    this.#session = undefined
    const { targetId } = await this.send("Target.createTarget", { url: "about:blank" })
    this.#session = (await this.send("Target.attachToTarget", { targetId, flatten: true })).sessionId
  }

  // All of its processes end at once, with no chance to save anything.
  async kill() {
    process.kill(-this.#process.pid, "SIGKILL")
    await once(this.#process, "exit")
  }

  // It saves everything first.
  async quit() {
    await Promise.all([this.send("Browser.close").catch(() => {}), once(this.#process, "exit")])
  }

  async send(method, params = {}) {
    const id = ++this.#sent
    const reply = new Promise(resolve => this.#waiting.set(id, resolve))
    const timeout = sleep(60_000, { error: { message: "no answer" } }, { ref: false })
    this.#process.stdio[3].write(JSON.stringify({ id, method, params, sessionId: this.#session }) + "\0")
    const { result, error } = await Promise.race([reply, timeout])
    if (error) throw new Error(`${method}: ${error.message}`)
    return result
  }

  // Calls the function in the page.
  async run(code, ...args) {
    const expression = `(${code})(...${JSON.stringify(args)})`
    const { result, exceptionDetails } =
      await this.send("Runtime.evaluate", { expression, awaitPromise: true, returnByValue: true })
    if (exceptionDetails) throw new Error(result.description)
    return result.value
  }

  async visit(address) {
    await this.send("Page.navigate", { url: "about:blank" })
    await this.send("Page.navigate", { url: address })
    await this.waitFor("Landing on the Beat")
  }

  shows(text) {
    return this.run(text => document.body?.innerText.includes(text), text)
  }

  async waitFor(text) {
    for (let tries = 0; !(await this.shows(text)); tries++) {
      if (tries === 200) throw new Error(`The page never showed "${text}".`)
      await sleep(50)
    }
  }

  async click(label) {
    await this.run(label => {
      const labelOf = button => button.ariaLabel ?? button.textContent.trim()
      Array.from(document.querySelectorAll("button")).find(it => labelOf(it) === label).click()
    }, label)
  }

  async type(label, text) {
    await this.run(label => document.querySelector(`[aria-label="${label}"]`).select(), label)
    await this.send("Input.insertText", { text })
  }
}
