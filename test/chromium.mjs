// Serves the built site and opens it in Chromium, for what a page test can't do to a browser.
import { spawn } from "node:child_process"
import { once } from "node:events"
import { mkdtempSync, readFileSync } from "node:fs"
import { rm } from "node:fs/promises"
import { createServer } from "node:http"
import { tmpdir } from "node:os"
import { extname, join } from "node:path"
import { setTimeout as sleep } from "node:timers/promises"

const types = { ".html": "text/html", ".js": "text/javascript" }

function serve(request, response) {
  const path = request.url == "/" ? "/index.html" : request.url
  try {
    const body = readFileSync(join(process.env.SITE, path))
    response.writeHead(200, { "content-type": types[extname(path)] ?? "text/plain" }).end(body)
  } catch {
    response.writeHead(404).end("Not found")
  }
}

// Returns a function that sends a DevTools command, and waits for its result.
function connect(browser) {
  const waiting = []
  let unread = ""
  browser.stdio[4].setEncoding("utf8").on("data", text => {
    const messages = (unread + text).split("\0")
    unread = messages.pop()
    for (const message of messages.map(it => JSON.parse(it))) waiting[message.id]?.(message)
  })

  return (method, params = {}, sessionId) => new Promise((resolve, reject) => {
    const id = waiting.length
    setTimeout(() => reject(new Error(`Chromium didn't answer ${method}`)), 60_000).unref()
    waiting.push(({ error, result }) => error ? reject(new Error(error.message)) : resolve(result))
    browser.stdio[3].write(JSON.stringify({ id, method, params, sessionId }) + "\0")
  })
}

export async function until(what, is_so) {
  for (const start = Date.now(); !await is_so(); await sleep(50)) {
    if (Date.now() - start > 60_000) throw new Error(`waited in vain until ${what}`)
  }
}

export async function with_tab(play) {
  const server = createServer(serve).listen(0, "127.0.0.1")
  await once(server, "listening")
  const site = `http://127.0.0.1:${server.address().port}/`
  const profile = mkdtempSync(join(tmpdir(), "river-"))
  const flags = [
    "--headless", "--remote-debugging-pipe", `--user-data-dir=${profile}`, "--window-size=1400,1000",
    // The same drawing then gives the same pixels, however often the graphics have restarted.
    "--disable-gpu", "--disable-gpu-process-crash-limit", "--force-prefers-reduced-motion",
    // Chromium has no sandbox for root.
    ...(process.getuid() == 0 ? ["--no-sandbox"] : []),
  ]

  const program = process.env.CHROME_PATH || process.env.CHROME || "chromium"
  const browser = spawn(program, flags, { stdio: ["ignore", "ignore", "ignore", "pipe", "pipe"] })
  const exit = once(browser, "exit"), command = connect(browser)
  try {
    const { targetId } = await command("Target.createTarget", { url: "about:blank" })
    const { sessionId } = await command("Target.attachToTarget", { targetId, flatten: true })
    const send = (method, params) => command(method, params, sessionId)

    // Calls a function in the page.
    async function run(code, ...values) {
      const expression = `(${code})(...${JSON.stringify(values)})`
      const reply = await send("Runtime.evaluate", { expression, awaitPromise: true, returnByValue: true })
      if (reply.exceptionDetails) throw new Error(reply.exceptionDetails.exception.description)
      return reply.result.value
    }

    async function open_game(saved) {
      await send("Page.navigate", { url: site + "blank" })
      await until("the last game has gone", () => run(() => location.pathname == "/blank"))
      await run(text => localStorage.setItem("journal", text), JSON.stringify(saved))
      await send("Page.navigate", { url: site })
      await until("the game opens", () => run(() => document.querySelector("#map") != null))
    }

    const click = label => run(label => {
      const buttons = [...document.querySelectorAll("button")]
      buttons.find(button => (button.ariaLabel ?? button.textContent).startsWith(label)).click()
    }, label)

    await play({ command, send, run, open_game, click })
  } finally {
    browser.kill()
    await exit
    server.close().closeAllConnections()

    // Its helpers may write there for a moment more.
    await rm(profile, { recursive: true, force: true, maxRetries: 20 })
  }
}
