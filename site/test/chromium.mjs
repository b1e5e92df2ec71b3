// Plays the built page in Chromium, for what a page test can't stage.
import { spawn } from "node:child_process"
import { mkdtempSync, readFileSync, rmSync } from "node:fs"
import { createServer } from "node:http"
import { tmpdir } from "node:os"
import { extname, join } from "node:path"
import { after } from "node:test"
import { setTimeout as sleep } from "node:timers/promises"

const types = { ".html": "text/html", ".js": "text/javascript", ".svg": "image/svg+xml" }

// Any address that the site doesn't have is another page.
const server = createServer(({ url }, response) => {
  const name = url === "/" ? "index.html" : url
  try {
    const body = readFileSync(join(process.env.SITE, name))
    response.writeHead(200, { "content-type": types[extname(name)] }).end(body)
  } catch {
    response.writeHead(200, { "content-type": "text/html" }).end("<p id=elsewhere>")
  }
})
await new Promise(listening => server.listen(0, "127.0.0.1", listening))

const profile = mkdtempSync(join(tmpdir(), "fan-blades-"))
const chromium = spawn(
  process.env.CHROME_PATH ?? "chromium",
  ["--headless", "--no-sandbox", "--remote-debugging-pipe", `--user-data-dir=${profile}`],
  { stdio: ["ignore", "ignore", "ignore", "pipe", "pipe"] },
)

after(async () => {
  server.close()
  send("Browser.close").catch(() => {})
  await new Promise(closed => chromium.on("close", closed))
  rmSync(profile, { recursive: true, force: true, maxRetries: 5 })
})

const replies = []
let unread = ""

function send(method, params = {}, sessionId) {
  return new Promise((resolve, reject) => {
    const id = replies.push(({ result, error }) => error ? reject(Error(error.message)) : resolve(result))
    chromium.stdio[3].write(JSON.stringify({ id, method, params, sessionId }) + "\0")
  })
}

chromium.stdio[4].setEncoding("utf8").on("data", text => {
  const messages = (unread + text).split("\0")
  unread = messages.pop()
  for (const message of messages.map(it => JSON.parse(it))) {
    if (message.id) replies[message.id - 1](message)

    // The player agrees to leave, when the browser asks.
    if (message.method === "Page.javascriptDialogOpening") {
      send("Page.handleJavaScriptDialog", { accept: true }, message.sessionId)
    }
  }
})

export async function until(condition) {
  for (let tries = 0; tries < 600; tries++) {
    if (await condition().catch(() => false)) return
    await sleep(50)
  }

  throw Error(`It never came true: ${condition}`)
}

// A blank tab. It has storage of its own, unless it's opened beside another.
export async function openTab(beside) {
  const { browserContextId } = beside ?? await send("Target.createBrowserContext")
  const { targetId } = await send("Target.createTarget", { url: "about:blank", browserContextId })
  return attach(targetId, browserContextId)
}

async function attach(targetId, browserContextId) {
  const { sessionId } = await send("Target.attachToTarget", { targetId, flatten: true })
  const tab = Object.assign(new Tab(), { targetId, browserContextId, sessionId })
  await tab.send("Page.enable")
  await tab.send("Emulation.setFocusEmulationEnabled", { enabled: true })
  await tab.send("Emulation.setDeviceMetricsOverride", {
    width: 1280, height: 900, deviceScaleFactor: 1, mobile: false,
  })
  return tab
}

class Tab {
  send(method, params) { return send(method, params, this.sessionId) }

  // Calls a function in the page.
  async run(code, ...values) {
    const { result, exceptionDetails } = await this.send("Runtime.evaluate", {
      expression: call(code, values), awaitPromise: true, returnByValue: true, userGesture: true,
    })
    if (exceptionDetails) throw Error(result.description)
    return result.value
  }

  // Loads a page, with a function called in it before its own script.
  async visit(path, prepare = () => {}, ...values) {
    const script = await this.send("Page.addScriptToEvaluateOnNewDocument", { source: call(prepare, values) })
    await this.send("Page.bringToFront")
    const left = await this.run(() => performance.timeOrigin)
    await this.send("Page.navigate", { url: `http://127.0.0.1:${server.address().port}${path}` })
    await this.arriveFrom(left)
    await this.send("Page.removeScriptToEvaluateOnNewDocument", script)
  }

  async back() {
    const left = await this.run(() => performance.timeOrigin)
    const { entries, currentIndex } = await this.send("Page.getNavigationHistory")
    await this.send("Page.navigateToHistoryEntry", { entryId: entries[currentIndex - 1].id })
    await this.arriveFrom(left)
  }

  arriveFrom(left) {
    return until(() => this.run(left =>
      performance.timeOrigin !== left && !!document.querySelector(".stage, #elsewhere"), left))
  }

  texts(selector) {
    return this.run(it => [...document.querySelectorAll(it)].map(found => found.textContent), selector)
  }

  // In degrees, from each match's transform.
  bearings(selector) {
    return this.run(it => [...document.querySelectorAll(it)]
      .map(found => parseFloat(found.getAttribute("transform").slice("rotate(".length))), selector)
  }

  click(label) {
    return until(() => this.run(async label => {
      const button = [...document.querySelectorAll("button:enabled")]
        .find(it => (it.ariaLabel ?? it.textContent) === label)
      button.click()
      await new Promise(requestAnimationFrame)
      return true
    }, label))
  }

  async pressTable(degrees) {
    const box = await this.run(() => document.querySelector(".turntable").getBoundingClientRect().toJSON())
    const x = box.x + box.width * (0.5 + 0.4 * Math.sin(degrees * Math.PI / 180))
    const y = box.y + box.height * (0.5 - 0.4 * Math.cos(degrees * Math.PI / 180))
    for (const type of ["mousePressed", "mouseReleased"]) {
      await this.send("Input.dispatchMouseEvent", { type, x, y, button: "left", clickCount: 1 })
    }
  }

  // Builds a perfect hub as far as opening its second brace, and returns its heading.
  async build() {
    const [heading] = await this.bearings(".turntable .blade")
    for (const offset of [72, 144, 216, 288]) await this.pressTable(heading + offset)
    for (const button of ["Bolt them down", "Tighten it"]) {
      await this.click(button)
      const [[title], [root]] = [await this.texts("#prompt"), await this.bearings(".strip.fixed")]
      await this.pressTable(root + Number(title.match(/\d+/)))
    }

    return heading
  }

  async fly() {
    const heading = await this.build()
    for (const button of ["Tighten it and fly", "Skip to the report", "Build another hub"]) {
      await this.click(button)
    }

    return heading
  }

  // Changes are on disk once the page no longer asks before it's left.
  saved() {
    return until(() => this.run(() => dispatchEvent(new Event("beforeunload", { cancelable: true }))))
  }
}

function call(code, values) { return `(${code})(...${JSON.stringify(values)})` }
