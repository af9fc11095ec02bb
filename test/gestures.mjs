#!/usr/bin/env node
// Tries the built site in Chromium, with gestures that a page test can't make.
import assert from "node:assert/strict"
import { spawn } from "node:child_process"
import fs from "node:fs"
import http from "node:http"
import os from "node:os"
import path from "node:path"
import { setTimeout as sleep } from "node:timers/promises"

const types = { ".html": "text/html", ".js": "text/javascript", ".css": "text/css" }
const server = http.createServer((request, response) => {
  const file = path.join(process.env.SITE, request.url == "/" ? "index.html" : request.url)
  if (!fs.existsSync(file)) return response.writeHead(404).end()
  response.writeHead(200, { "content-type": types[path.extname(file)] ?? "text/plain" })
  response.end(fs.readFileSync(file))
}).listen(0, "127.0.0.1")

// Chromium's sandbox won't start as root, and it's only shown this site. It ends with its pipe.
const profile = fs.mkdtempSync(path.join(os.tmpdir(), "gestures-"))
const chromium = spawn(
  process.env.CHROME_PATH ?? "chromium",
  ["--headless", "--no-sandbox", "--remote-debugging-pipe", `--user-data-dir=${profile}`],
  { stdio: ["ignore", "ignore", "ignore", "pipe", "pipe"] },
)
setTimeout(() => assert.fail("this took over two minutes"), 120_000).unref()

const waiting = []
let unread = ""
chromium.stdio[4].on("data", chunk => {
  const messages = (unread + chunk).split("\0")
  unread = messages.pop()
  for (const message of messages.map(text => JSON.parse(text))) waiting[message.id]?.(message)
})

async function call(method, params, sessionId) {
  const { result, error } = await new Promise(resolve => {
    const id = waiting.push(resolve) - 1
    chromium.stdio[3].write(JSON.stringify({ id, method, params, sessionId }) + "\0")
  })
  assert.ifError(error)
  return result
}

// Makes a first visit, which is a duel on The Well.
async function open(width, height, mobile) {
  const { browserContextId } = await call("Target.createBrowserContext")
  const { targetId } = await call("Target.createTarget", { url: "about:blank", browserContextId })
  const { sessionId } = await call("Target.attachToTarget", { targetId, flatten: true })
  const send = (method, params) => call(method, params, sessionId)
  const read = async expression =>
    (await send("Runtime.evaluate", { expression, returnByValue: true })).result.value
  const until = async condition => { while (!await read(condition)) await sleep(50) }

  await send("Emulation.setDeviceMetricsOverride", { width, height, mobile, deviceScaleFactor: 1 })
  await send("Page.navigate", { url: `http://127.0.0.1:${server.address().port}/` })
  await until(`document.querySelector("#board.ready") != null`)
  return {
    send,
    read,
    until,
    nextFrame: () => send("Runtime.evaluate", {
      expression: "new Promise(requestAnimationFrame)",
      awaitPromise: true,
    }),
    middleOf: (column, row) => read(`{
      const box = document.querySelector(".tile[data-cell='${row * 11 + column}'] .face")
        .getBoundingClientRect();
      ({ x: Math.round(box.x + box.width / 2), y: Math.round(box.y + box.height / 2) })
    }`),
    status: () => read(`document.querySelector("[role=status]").textContent`),
    texts: selector =>
      read(`[...document.querySelectorAll("${selector}")].map(found => found.textContent)`),
  }
}

async function openWithFriend() {
  const tab = await open(1280, 800, false)
  for (const label of ["New game", "A friend", "Start"]) {
    const button = `[...document.querySelectorAll("button")]
      .find(button => (button.ariaLabel ?? button.textContent.trim()) == "${label}")`
    await tab.until(`${button} != null`)
    await tab.read(`${button}.click()`)
  }
  await tab.until(`document.querySelector("dialog") == null`)
  assert.deepEqual(await tab.texts(".player small"), ["Player 1", "Player 2"])
  return tab
}

// Presses the middle of Red's second puck, and can then pull a tile and a half straight down.
async function pressSecondPuck(tab, pointer) {
  const [start, below] = [await tab.middleOf(4, 8), await tab.middleOf(4, 10)]
  const end = { x: start.x, y: start.y + (below.y - start.y) * 0.75 }
  const send = (type, place) =>
    tab.send("Input.dispatchMouseEvent", { type, ...place, clickCount: 1, ...pointer })

  await tab.read(`addEventListener("pointerup", () => window.isLifted = true)`)
  await send("mousePressed", start)
  return {
    pull: () => send("mouseMoved", end).then(tab.nextFrame),
    lift: () => send("mouseReleased", end).then(() => tab.until("window.isLifted")),
  }
}

async function longPress() {
  const tab = await open(390, 800, true)
  await tab.send("Emulation.setEmitTouchEventsForMouse", { enabled: true, configuration: "mobile" })
  await tab.read(`
    addEventListener("contextmenu", event => window.menu = event)
    addEventListener("pointerup", () => window.isLifted = true)
  `)
  const finger = (type, place) =>
    tab.send("Input.emulateTouchFromMouseEvent", { type, ...place, button: "left", clickCount: 1 })

  await finger("mousePressed", await tab.middleOf(2, 8))
  await tab.until("window.menu != null")
  assert(await tab.read("menu.defaultPrevented"), "a finger that rests opens a menu")
  await finger("mouseMoved", await tab.middleOf(2, 10))
  await finger("mouseReleased", await tab.middleOf(2, 10))
  await tab.until("window.isLifted")
  assert.doesNotMatch(await tab.status(), /^Red to shoot/, "a finger that rests can't shoot")
}

// A page that's been zoomed by a pinch scrolls without any element's box changing.
async function scrollWhileZoomed() {
  const tab = await open(1280, 800, false)
  await tab.send("Emulation.setPageScaleFactor", { pageScaleFactor: 1.3 })
  await tab.read(`addEventListener("pointerup", () => window.isLifted = true)`)
  const { x, y } = await tab.middleOf(4, 8)
  const mouse = (type, more) =>
    tab.send("Input.dispatchMouseEvent", { type, x, y, button: "left", clickCount: 1, ...more })

  await mouse("mousePressed")
  await mouse("mouseWheel", { deltaX: 0, deltaY: 100 })
  await tab.until("visualViewport.offsetTop > 60")
  await mouse("mouseMoved", { x: x + 1 })
  await mouse("mouseReleased", { x: x + 1 })
  await tab.until("window.isLifted")
  assert.match(await tab.status(), /^Red to shoot/, "a click shoots if a zoomed page scrolls")
}

async function middleButton() {
  const tab = await openWithFriend()
  const press = await pressSecondPuck(tab, { button: "middle" })
  await press.pull()
  assert.deepEqual(await tab.texts(".sling"), [], "the middle button shows a band")
  await press.lift()
  assert.match(await tab.status(), /^Red to shoot/, "the middle button shoots")
  const picked = await tab.read(`document.querySelector(".segmented [aria-pressed=true]").ariaLabel`)
  assert.equal(picked, "Puck 1", "the middle button picks a puck")
  assert.deepEqual(await tab.texts("ol li"), [])
}

async function restingPen() {
  const tab = await openWithFriend()
  const press = await pressSecondPuck(tab, { button: "left", pointerType: "pen" })
  await sleep(1000)

  // A real pen asks for a menu as it rests, and Chromium's simulated one doesn't.
  const opensMenu = await tab.read(`document.querySelector("#board").dispatchEvent(
    new PointerEvent("contextmenu", { pointerType: "pen", bubbles: true, cancelable: true }))`)
  assert(!opensMenu, "a pen that rests opens a menu")
  await press.pull()
  assert.deepEqual(await tab.texts(".figure"), ["0°", "43%"], "a pen that rests can't pull")
  await press.lift()
  await tab.until(`document.querySelector("ol li") != null`)
  assert.deepEqual(await tab.texts("ol li > *"), ["1. Red", "5 tiles crumbled."])
}

try {
  await longPress()
  await middleButton()
  await restingPen()
  await scrollWhileZoomed()
} finally {
  await new Promise(resolve => chromium.on("exit", resolve).kill())
  server.close()

  // Chromium's helpers can still be writing there, and only this form looks again as it retries.
  await fs.promises.rm(profile, { recursive: true, maxRetries: 10 })
}
