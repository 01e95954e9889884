#!/usr/bin/env node
// Presses the shortcuts on other keyboards, in the built site. A page test can't, since its keys
// are always in their US places.
import assert from "node:assert/strict"
import { spawn } from "node:child_process"
import { once } from "node:events"
import { existsSync, mkdtempSync, readFileSync, rmSync, writeFileSync } from "node:fs"
import { createServer } from "node:http"
import { tmpdir } from "node:os"
import { delimiter, extname, join } from "node:path"
import { setTimeout as sleep } from "node:timers/promises"

const { CHROME, CHROME_PATH, PATH, SITE, SKIP_FILE, STET_NO_BROWSER_SANDBOX } = process.env
const names = ["chrome-headless-shell", "chromium", "chromium-browser", "google-chrome"]
const on_path = names.flatMap(name => PATH.split(delimiter).map(folder => join(folder, name)))
const chromium = CHROME || CHROME_PATH || on_path.find(existsSync)
if (!chromium) {
  writeFileSync(SKIP_FILE, "Chromium wasn't found.")
  process.exit(0)
}

const types = { ".html": "text/html", ".js": "text/javascript", ".css": "text/css" }
const server = createServer((request, response) => {
  const file = join(SITE, request.url === "/" ? "index.html" : request.url)
  if (!existsSync(file)) return response.writeHead(404).end()
  response.writeHead(200, { "content-type": types[extname(file)] ?? "" }).end(readFileSync(file))
}).listen(0, "127.0.0.1")
await once(server, "listening")

const profile = mkdtempSync(join(tmpdir(), "layouts-"))
const flags = ["--headless", "--remote-debugging-pipe", `--user-data-dir=${profile}`]
if (STET_NO_BROWSER_SANDBOX) flags.push("--no-sandbox")
const browser = spawn(chromium, flags, {
  stdio: ["ignore", "ignore", "pipe", "pipe", "pipe"],
  timeout: 120_000,
})

let complaints = ""
browser.stderr.on("data", text => complaints += text)
browser.on("close", () => {
  rmSync(profile, { recursive: true, force: true, maxRetries: 10 })
  assert(!server.listening, `Chromium stopped early:\n${complaints}`)
})

const waiting = []
let unread = ""
browser.stdio[4].setEncoding("utf8").on("data", text => {
  const messages = (unread + text).split("\0")
  unread = messages.pop()
  for (const message of messages.map(it => JSON.parse(it))) waiting[message.id]?.(message)
})

let sessionId
async function send(method, params) {
  const { result, error } = await new Promise(resolve => {
    const id = waiting.push(resolve) - 1
    browser.stdio[3].write(JSON.stringify({ id, sessionId, method, params }) + "\0")
  })
  assert.ifError(error)
  return result
}

const ask = async expression => (await send("Runtime.evaluate", { expression })).result.value
const find = selector => `document.querySelector("${selector}")`

async function expect(what, condition) {
  for (let tries = 0; !(await ask(condition)); tries++) {
    assert(tries < 300, `expected that ${what}`)
    await sleep(50)
  }
}

// The keys go with no wait between them, so that the game has little time to run.
function press(...keys) {
  const events = keys.flatMap(([key, place, more]) =>
    ["keyDown", "keyUp"].map(type => ({ type, key, code: `Key${place}`, ...more })))
  return Promise.all(events.map(event => send("Input.dispatchKeyEvent", event)))
}

const is_muted = `${find(".keys")}.textContent.includes("unmute")`
const recorded = (from, to) => `${find("input")}?.max >= ${from} && ${find("input")}.max < ${to}`

async function play_for_two_seconds() {
  await expect("she has played for two seconds", `${find("#time")}?.textContent >= "0:02.0"`)
}

async function show_tick_60() {
  await expect("the replay is open", recorded(120, Infinity))

  // It's one step, since a replay that's playing would move the slider again in between.
  await ask(`${find("input")}.value = 60
    ${find("input")}.dispatchEvent(new Event("input", { bubbles: true }))`)
  await expect("it shows tick 60", `${find("#moment")}.textContent.startsWith("0:01.0")`)
}

try {
  const url = `http://127.0.0.1:${server.address().port}/`
  const { targetId } = await send("Target.createTarget", { url })
  sessionId = (await send("Target.attachToTarget", { targetId, flatten: true })).sessionId
  await send("Emulation.setFocusEmulationEnabled", { enabled: true })
  await expect("the first screen shows", `!!${find(".menu .primary")}`)
  await ask(`${find(".menu .primary")}.click()`)

  // Russian, and then Greek.
  for (const [m, v, p, r] of ["ьмзк", "μωπρ"]) {
    await play_for_two_seconds()
    await press([m, "M"])
    await expect(`${m} mutes`, is_muted)

    // It does nothing when it repeats, or with Alt, Ctrl or Meta.
    for (const more of [{ autoRepeat: true }, ...[1, 2, 4].map(modifiers => ({ modifiers }))]) {
      await press([m, "M", more])
      assert(await ask(is_muted), `${m} unmuted with ${JSON.stringify(more)}`)
    }

    await press([m, "M"])
    await expect(`${m} unmutes`, `!${is_muted}`)
    await press([v, "V"])
    await show_tick_60()
    await press([p, "P"], [v, "V"])
    await expect(`${p} plays from the moment shown`, recorded(60, 120))
    await press([r, "R"], [v, "V"])
    await expect(`${r} starts over`, recorded(0, 60))
    await press([v, "V"])
  }

  // Dvorak.
  await play_for_two_seconds()
  await press(["м", "V"])
  await show_tick_60()
  await press(["l", "P"])
  assert(await ask(recorded(120, Infinity)), "l left the replay")
  await press(["p", "R"], ["м", "V"])
  await expect("p plays from the moment shown", recorded(60, 120))
} finally {
  server.close()
  sessionId = undefined
  send("Browser.close")
  await once(browser, "close")
}
