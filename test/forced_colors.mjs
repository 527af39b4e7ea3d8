#!/usr/bin/env node
// High contrast mode paints over every background, and gives all text one color. A page test can't
// turn it on, so this opens the built site in Chromium, and checks that nothing which was told by
// color alone is lost.
import assert from "node:assert/strict"
import { spawn } from "node:child_process"
import { once } from "node:events"
import fs from "node:fs"
import { createServer } from "node:http"
import { tmpdir } from "node:os"
import path from "node:path"

const { SITE, CHROME_PATH, CHROME } = process.env
const types = { ".html": "text/html", ".js": "text/javascript", ".svg": "image/svg+xml" }

const server = createServer((request, response) => {
  const name = path.extname(request.url) ? request.url : "index.html"
  response.setHeader("content-type", types[path.extname(name)] ?? "text/plain")
  fs.readFile(path.join(SITE, name), (_, body) => response.end(body))
}).listen(0, "127.0.0.1")
await once(server, "listening")
const origin = `http://127.0.0.1:${server.address().port}`

const profile = fs.mkdtempSync(path.join(tmpdir(), "forced-colors-"))
const chromium = spawn(
  CHROME_PATH ?? CHROME ?? "chromium",
  ["--headless", "--no-sandbox", "--remote-debugging-pipe", `--user-data-dir=${profile}`],
  { stdio: ["ignore", "ignore", "ignore", "pipe", "pipe"], timeout: 120_000 },
)

// Chromium's DevTools protocol, whose messages each end with a zero byte.
const replies = []
let unread = "", sessionId
chromium.stdio[4].setEncoding("utf8").on("data", more => {
  const messages = (unread + more).split("\0")
  unread = messages.pop()
  for (const message of messages.map(text => JSON.parse(text))) replies[message.id]?.(message)
})
chromium.on("exit", () => server.close())

async function send(method, params) {
  const reply = await new Promise(resolve => {
    const id = replies.push(resolve) - 1
    chromium.stdio[3].write(JSON.stringify({ id, method, params, sessionId }) + "\0")
  })
  assert.ifError(reply.error)
  return reply.result
}

// Waits for the selector to match, and gives a style of each match.
async function styles(selector, property) {
  const expression = `[...document.querySelectorAll("${selector}")]
    .map(it => getComputedStyle(it).${property})`
  for (;;) {
    const { result } = await send("Runtime.evaluate", { expression, returnByValue: true })
    if (result.value?.length > 0) return result.value
    await new Promise(resolve => setTimeout(resolve, 100))
  }
}

function forceColors(value, scheme) {
  const features = [{ name: "forced-colors", value }, { name: "prefers-color-scheme", value: scheme }]
  return send("Emulation.setEmulatedMedia", { features })
}

try {
  const { targetId } = await send("Target.createTarget", { url: "about:blank" })
  ;({ sessionId } = await send("Target.attachToTarget", { targetId, flatten: true }))

  for (const scheme of ["light", "dark"]) {
    await forceColors("none", scheme)
    await send("Page.navigate", { url: `${origin}/paint/boat` })
    const painted = "[style*=background-color]"
    const colors = await styles(painted, "backgroundColor")
    assert.deepEqual(colors.slice(0, 2), ["rgb(0, 190, 185)", "rgb(255, 65, 70)"])

    await forceColors("active", scheme)
    const [page] = await styles("body", "backgroundColor")
    const [text] = await styles("h1", "color")
    assert.deepEqual(await styles(painted, "backgroundColor"), colors, "the key keeps its colors")
    for (const edge of await styles(painted, "borderTopColor")) assert.equal(edge, text)

    for (const type of ["keyDown", "keyUp", "keyDown", "keyUp"]) {
      await send("Input.dispatchKeyEvent", { type, key: " ", code: "Space" })
    }
    for (const fill of await styles(".bar div", "backgroundColor")) assert.notEqual(fill, page)
  }
} finally {
  sessionId = undefined
  send("Browser.close")
  await once(chromium, "exit")
  fs.rmSync(profile, { recursive: true, force: true, maxRetries: 10 })
}
