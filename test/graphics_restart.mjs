#!/usr/bin/env node
// Restarts Chromium's graphics under the built site, which wipes every canvas, and checks that each
// comes back as it was. A page test can't do this, since `lose_gpu` leaves a 2D canvas alone.
import assert from "node:assert/strict"
import { spawn, spawnSync } from "node:child_process"
import { once } from "node:events"
import fs from "node:fs"
import http from "node:http"
import os from "node:os"
import path from "node:path"
import { setTimeout as sleep } from "node:timers/promises"

const courtyard = { site: "courtyard", number: 3 }
const muddled = {
  ...courtyard,
  times_moved_on: 6,
  names: [0, 1, 2, 3, 0, 2, 6, 2, 8, 2, 10, 6, 2, 0],
}

// Each has a saved game, the buttons to click in it, and the number of portraits that it then has.
const screens = [
  { title: "the welcome", game: { ...courtyard, times_moved_on: 0, names: [] }, portraits: 6 },
  { title: "pinch 2", game: { ...courtyard, times_moved_on: 2, names: [0, 1, 2] }, portraits: 3 },
  {
    title: "the millpond",
    game: { site: "mill", number: 165, times_moved_on: 1, names: [0, 1] },
    portraits: 2,
  },
  { title: "an open page", game: muddled, clicks: ["#page-2"], portraits: 7 + 5 },
  { title: "a move", game: muddled, clicks: ["#page-2", ".visits button"], portraits: 7 + 7 },
  { title: "the verdict", game: { ...muddled, guess: 8 }, portraits: 3 + 2 + 8 },
]

async function serve() {
  const types = { ".html": "text/html", ".css": "text/css", ".js": "text/javascript" }
  const server = http.createServer((request, response) => {
    const { pathname } = new URL(request.url, "http://localhost")
    const file = path.join(process.env.SITE, pathname === "/" ? "index.html" : pathname)
    if (!fs.existsSync(file)) return response.writeHead(404).end()
    response.writeHead(200, { "content-type": types[path.extname(file)] ?? "" })
    response.end(fs.readFileSync(file))
  })

  await once(server.listen(0, "127.0.0.1"), "listening")
  return server
}

// SwiftShader stands in for a GPU, and draws the canvases in the graphics process as one would.
function launch(program, profile) {
  const browser = spawn(
    program,
    [
      "--headless",
      "--remote-debugging-pipe",
      `--user-data-dir=${profile}`,
      "--window-size=1200,800",
      "--force-prefers-reduced-motion",
      "--use-angle=swiftshader",
      "--ignore-gpu-blocklist",
      "--enable-gpu-rasterization",
      "--disable-gpu-process-crash-limit",
      ...(process.getuid() === 0 ? ["--no-sandbox"] : []),
    ],
    { stdio: ["ignore", "ignore", "ignore", "pipe", "pipe"], timeout: 600_000 },
  )

  const waiting = new Map()
  let unread = ""
  browser.stdio[4].setEncoding("utf8").on("data", text => {
    const messages = (unread + text).split("\0")
    unread = messages.pop()
    for (const message of messages.map(JSON.parse)) waiting.get(message.id)?.(message)
  })

  async function send(method, params = {}, sessionId = undefined) {
    const id = waiting.size + 1
    browser.stdio[3].write(JSON.stringify({ id, method, params, sessionId }) + "\0")
    const reply = await new Promise(resolve => waiting.set(id, resolve))
    assert.equal(reply.error ?? reply.result.exceptionDetails, undefined)
    return reply.result
  }

  return { browser, send }
}

async function becomesTrue(condition) {
  for (const end = Date.now() + 30_000; Date.now() < end; await sleep(250)) {
    if (await condition()) return true
  }

  return false
}

// This runs in the page. Reading a canvas itself would make Chromium move it off the GPU, so it
// reads a small copy. That's opaque, since a nearly clear pixel's own color means little.
function thumbnails() {
  return [...document.querySelectorAll("canvas")].map(canvas => {
    const pen = new OffscreenCanvas(24, 32).getContext("2d", { willReadFrequently: true })
    pen.fillRect(0, 0, 24, 32)
    pen.drawImage(canvas, 0, 0, 24, 32)
    return [...pen.getImageData(0, 0, 24, 32).data]
  })
}

// So does this. The canvas shows whether a restart really took place.
function addWitness() {
  window.restarts = 0
  window.witness = Object.assign(document.createElement("canvas"), { width: 300, height: 300 })
  witness.oncontextrestored = () => {
    restarts += 1
    witness.getContext("2d").fillRect(0, 0, 9, 9)
  }

  witness.getContext("2d").fillRect(0, 0, 9, 9)
}

const isBlank = picture => picture.every((level, at) => level === picture[at % 4])

// After a restart, Chromium rounds some colors the other way.
const areAlike = (one, other) => one.every((level, at) => Math.abs(level - other[at]) <= 1)

async function check(send, address, { title, game, clicks = [], portraits }) {
  const { targetId } = await send("Target.createTarget", { url: "about:blank" })
  const { sessionId } = await send("Target.attachToTarget", { targetId, flatten: true })
  const run = async expression =>
    (await send("Runtime.evaluate", { expression, returnByValue: true }, sessionId)).result.value
  const look = () => run(`(${thumbnails})()`)

  const source = `sessionStorage.setItem("game", '${JSON.stringify(game)}')`
  await send("Page.enable", {}, sessionId)
  await send("Page.addScriptToEvaluateOnNewDocument", { source }, sessionId)
  await send("Page.navigate", { url: address }, sessionId)
  for (const selector of clicks) {
    const button = `document.querySelector("${selector}")`
    assert(await becomesTrue(() => run(`${button} !== null`)), `${title} has no ${selector}`)
    await run(`${button}.click()`)
  }

  // There's also a canvas for the water, and one for the pebbles.
  const count = portraits + 2
  let before
  const isPainted = async () => (before = await look()).length === count && !before.some(isBlank)
  assert(await becomesTrue(isPainted), `${title} has ${before.length} pictures, or a blank one`)

  await run(`(${addWitness})()`)
  for (const restart of [1, 2]) {
    await send("Browser.crashGpuProcess")
    assert(await becomesTrue(() => run(`restarts === ${restart}`)), "the graphics didn't restart")
    let lost
    await becomesTrue(async () => {
      const after = await look()
      lost = before.filter((picture, place) => !areAlike(picture, after[place])).length
      return lost === 0
    })

    console.log(`At ${title}, restart ${restart} lost ${lost} of ${count} pictures.`)
    if (lost > 0) {
      process.exitCode = 1
      break
    }
  }

  await send("Target.closeTarget", { targetId })
}

const program = [process.env.CHROME_PATH, "chromium", "chromium-browser", "google-chrome"].find(
  name => name && spawnSync(name, ["--version"]).status === 0,
)

if (program) {
  const server = await serve()
  const profile = fs.mkdtempSync(path.join(os.tmpdir(), "goldfish-"))
  const { browser, send } = launch(program, profile)
  try {
    for (const screen of screens) {
      await check(send, `http://127.0.0.1:${server.address().port}/`, screen)
    }
  } finally {
    server.close()
    send("Browser.close")
    await once(browser, "close")
    fs.rmSync(profile, { recursive: true, maxRetries: 5 })
  }
} else {
  fs.writeFileSync(process.env.SKIP_FILE, "Chromium wasn't found.")
}
