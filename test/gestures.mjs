#!/usr/bin/env node
// Tries the built site in Chromium, with gestures that a page test can't make.
import assert from "node:assert/strict"
import { spawn } from "node:child_process"
import fs from "node:fs"
import http from "node:http"
import os from "node:os"
import path from "node:path"
import { setTimeout as sleep } from "node:timers/promises"

const types = { ".html": "text/html", ".js": "text/javascript", ".css": "text/css" }
const server = http.createServer((request, response) => {
  const file = path.join(process.env.SITE, request.url == "/" ? "index.html" : request.url)
  if (!fs.existsSync(file)) return response.writeHead(404).end()
  response.writeHead(200, { "content-type": types[path.extname(file)] ?? "text/plain" })
  response.end(fs.readFileSync(file))
}).listen(0, "127.0.0.1")

// Chromium's sandbox won't start as root, and it's only shown this site. It ends with its pipe.
const profile = fs.mkdtempSync(path.join(os.tmpdir(), "gestures-"))
const chromium = spawn(
  process.env.CHROME_PATH ?? "chromium",
  ["--headless", "--no-sandbox", "--remote-debugging-pipe", `--user-data-dir=${profile}`],
  { stdio: ["ignore", "ignore", "ignore", "pipe", "pipe"] },
)
setTimeout(() => assert.fail("this took over two minutes"), 120_000).unref()

const waiting = []
let unread = ""
chromium.stdio[4].on("data", chunk => {
  const messages = (unread + chunk).split("\0")
  unread = messages.pop()
  for (const message of messages.map(text => JSON.parse(text))) waiting[message.id]?.(message)
})

async function call(method, params, sessionId) {
  const { result, error } = await new Promise(resolve => {
    const id = waiting.push(resolve) - 1
    chromium.stdio[3].write(JSON.stringify({ id, method, params, sessionId }) + "\0")
  })
  assert.ifError(error)
  return result
}

// Makes a first visit, which is a duel on The Well.
async function open(width, height, mobile) {
  const { browserContextId } = await call("Target.createBrowserContext")
  const { targetId } = await call("Target.createTarget", { url: "about:blank", browserContextId })
  const { sessionId } = await call("Target.attachToTarget", { targetId, flatten: true })
  const send = (method, params) => call(method, params, sessionId)
  const read = async expression =>
    (await send("Runtime.evaluate", { expression, returnByValue: true })).result.value
  const until = async condition => { while (!await read(condition)) await sleep(50) }

  await send("Emulation.setDeviceMetricsOverride", { width, height, mobile, deviceScaleFactor: 1 })
  await send("Page.navigate", { url: `http://127.0.0.1:${server.address().port}/` })
  await until(`document.querySelector("#board.ready") != null`)
  return {
    send,
    read,
    until,
    middleOf: (column, row) => read(`{
      const box = document.querySelector(".tile[data-cell='${row * 11 + column}'] .face")
        .getBoundingClientRect();
      ({ x: Math.round(box.x + box.width / 2), y: Math.round(box.y + box.height / 2) })
    }`),
    status: () => read(`document.querySelector("[role=status]").textContent`),
  }
}

async function longPress() {
  const tab = await open(390, 800, true)
  await tab.send("Emulation.setEmitTouchEventsForMouse", { enabled: true, configuration: "mobile" })
  await tab.read(`
    addEventListener("contextmenu", event => window.menu = event)
    addEventListener("pointerup", () => window.isLifted = true)
  `)
  const finger = (type, place) =>
    tab.send("Input.emulateTouchFromMouseEvent", { type, ...place, button: "left", clickCount: 1 })

  await finger("mousePressed", await tab.middleOf(2, 8))
  await tab.until("window.menu != null")
  assert(await tab.read("menu.defaultPrevented"), "a finger that rests opens a menu")
  await finger("mouseMoved", await tab.middleOf(2, 10))
  await finger("mouseReleased", await tab.middleOf(2, 10))
  await tab.until("window.isLifted")
  assert.doesNotMatch(await tab.status(), /^Red to shoot/, "a finger that rests can't shoot")
}

// A page that's been zoomed by a pinch scrolls without any element's box changing.
async function scrollWhileZoomed() {
  const tab = await open(1280, 800, false)
  await tab.send("Emulation.setPageScaleFactor", { pageScaleFactor: 1.3 })
  await tab.read(`addEventListener("pointerup", () => window.isLifted = true)`)
  const { x, y } = await tab.middleOf(4, 8)
  const mouse = (type, more) =>
    tab.send("Input.dispatchMouseEvent", { type, x, y, button: "left", clickCount: 1, ...more })

  await mouse("mousePressed")
  await mouse("mouseWheel", { deltaX: 0, deltaY: 100 })
  await tab.until("visualViewport.offsetTop > 60")
  await mouse("mouseMoved", { x: x + 1 })
  await mouse("mouseReleased", { x: x + 1 })
  await tab.until("window.isLifted")
  assert.match(await tab.status(), /^Red to shoot/, "a click shoots if a zoomed page scrolls")
}

try {
  await longPress()
  await scrollWhileZoomed()
} finally {
  await new Promise(resolve => chromium.on("exit", resolve).kill())
  server.close()
  fs.rmSync(profile, { recursive: true, maxRetries: 10 })
}
