// Serves the built site, and drives a Chromium whose settings a script can choose. Stet's own page
// tests can't change those.
import { spawn } from "node:child_process"
import { once } from "node:events"
import { mkdirSync, readFileSync, writeFileSync } from "node:fs"
import { createServer } from "node:http"
import { extname, join } from "node:path"
import { setTimeout as sleep } from "node:timers/promises"

const types = { ".html": "text/html", ".js": "text/javascript", ".css": "text/css" }

const server = createServer((request, response) => {
  const path = new URL(request.url, origin).pathname.replace(/\/$/, "/index.html")
  try {
    const body = readFileSync(join(process.env.SITE, path))
    response.writeHead(200, { "content-type": types[extname(path)] ?? "" }).end(body)
  } catch {
    response.writeHead(404).end()
  }
})

await once(server.listen(0, "127.0.0.1").unref(), "listening")
const origin = `http://127.0.0.1:${server.address().port}`

// Starts Chromium on the profile in `folder`, gives `use` a tab, and then closes it cleanly.
export async function withTab(folder, preferences, use) {
  mkdirSync(join(folder, "Default"), { recursive: true })
  writeFileSync(join(folder, "Default", "Preferences"), JSON.stringify(preferences))
  const chromium = spawn(
    process.env.CHROME_PATH ?? process.env.CHROME ?? "chromium",
    ["--headless", "--no-sandbox", "--remote-debugging-pipe", `--user-data-dir=${folder}`],
    { stdio: ["ignore", "ignore", "ignore", "pipe", "pipe"], timeout: 120_000 },
  )

  const closed = once(chromium, "close")
  const send = connect(chromium.stdio[3], chromium.stdio[4])
  try {
    const { targetId } = await send("Target.createTarget", { url: "about:blank" })
    const { sessionId } = await send("Target.attachToTarget", { targetId, flatten: true })
    await use(tabFor((method, params) => send(method, params, sessionId)))
  } finally {
    send("Browser.close")
    await closed
  }
}

// The DevTools protocol, in which each message is JSON and ends with a zero byte.
function connect(input, output) {
  const waiting = []
  let unread = ""
  output.setEncoding("utf8").on("data", text => {
    const messages = (unread + text).split("\0")
    unread = messages.pop()
    for (const { id, result, error } of messages.map(message => JSON.parse(message))) {
      if (error) waiting[id].reject(new Error(error.message))
      else waiting[id]?.resolve(result)
    }
  })

  return (method, params, sessionId) => new Promise((resolve, reject) => {
    const id = waiting.push({ resolve, reject }) - 1
    input.write(JSON.stringify({ id, method, params, sessionId }) + "\0")
  })
}

function tabFor(send) {
  // Runs a function in the page until it gives something, and returns that.
  async function until(action, ...values) {
    const expression = `(${action})(...${JSON.stringify(values)})`
    for (let tries = 0; tries < 600; tries++) {
      const { result, exceptionDetails } =
        await send("Runtime.evaluate", { expression, returnByValue: true, userGesture: true })
      if (result.value && !exceptionDetails) return result.value
      await sleep(50)
    }

    throw new Error(`The page never got to ${expression}`)
  }

  return {
    send,
    until,
    visit: address => send("Page.navigate", { url: origin + address }),
    // Waits for the text to show, and returns all that does.
    see: text => until(it => document.body.innerText.includes(it) && document.body.innerText, text),
    // Presses Enter on the control that has this label.
    async press(label) {
      await until(it => {
        const control = [...document.querySelectorAll("a, button:enabled, [role=button]")]
          .find(other => (other.ariaLabel ?? other.textContent.trim()) == it)
        control.focus()
        return document.activeElement == control
      }, label)

      const enter = { key: "Enter", code: "Enter", windowsVirtualKeyCode: 13 }
      await send("Input.dispatchKeyEvent", { type: "keyDown", text: "\r", ...enter })
      await send("Input.dispatchKeyEvent", { type: "keyUp", ...enter })
    },
    // Returns what the field with this label holds, after filling it if there's a value.
    async field(label, value) {
      const [held] = await until((it, typed) => {
        const field = [...document.querySelectorAll("label")]
          .find(other => other.firstChild.textContent.trim() == it).control
        if (typed != null) {
          field.value = typed
          for (const name of ["input", "change"]) field.dispatchEvent(new Event(name, { bubbles: true }))
        }

        return [field.value]
      }, label, value)

      return held
    },
  }
}
