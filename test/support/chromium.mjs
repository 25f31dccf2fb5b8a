// Drives a headless Chromium over its debugging pipe.
import { spawn } from "node:child_process"
import { EventEmitter, once } from "node:events"
import { existsSync } from "node:fs"
import { delimiter, join } from "node:path"

function findChromium() {
  const names = ["chromium", "chromium-browser", "chrome-headless-shell", "google-chrome"]
  const folders = process.env.PATH.split(delimiter)
  const found = process.env.CHROME_PATH
    ?? names.flatMap(name => folders.map(folder => join(folder, name))).find(existsSync)
  if (!found) throw new Error("Chromium isn't on the PATH.")
  return found
}

export function startChromium(profile) {
  const flags = ["--headless", "--remote-debugging-pipe", "--disable-gpu", "--hide-scrollbars"]

  // Root can't have Chromium's sandbox. It opens only this project's own page.
  if (process.getuid?.() === 0) flags.push("--no-sandbox")
  const child = spawn(findChromium(), [...flags, `--user-data-dir=${profile}`], {
    stdio: ["ignore", "ignore", "ignore", "pipe", "pipe"],
    detached: true,
  })

  // A reply is announced under its request's number, and an event under its name.
  const events = new EventEmitter()
  let unread = "", requests = 0
  child.stdio[4].setEncoding("utf8").on("data", text => {
    const messages = (unread + text).split("\0")
    unread = messages.pop()
    for (const message of messages.map(line => JSON.parse(line))) {
      events.emit(String(message.id ?? message.method), message)
    }
  })

  async function send(method, params, sessionId) {
    const id = ++requests
    child.stdio[3].write(JSON.stringify({ id, method, params, sessionId }) + "\0")
    const [reply] = await once(events, String(id))
    if (reply.error) throw new Error(`${method}: ${reply.error.message}`)
    return reply.result
  }

  async function openTab() {
    const { targetId } = await send("Target.createTarget", { url: "about:blank" })
    const { sessionId } = await send("Target.attachToTarget", { targetId, flatten: true })
    await send("Page.enable", {}, sessionId)
    return {
      send: (method, params) => send(method, params, sessionId),

      async visit(url) {
        await this.send("Page.bringToFront")
        await Promise.all([once(events, "Page.loadEventFired"), this.send("Page.navigate", { url })])
      },

      // Runs a function in the page.
      async run(code, ...values) {
        const { result, exceptionDetails } = await this.send("Runtime.evaluate", {
          expression: `(${code})(...${JSON.stringify(values)})`,
          awaitPromise: true,
          returnByValue: true,
          userGesture: true,
        })
        if (exceptionDetails) throw new Error(result.description)
        return result.value
      },
    }
  }

  // Does something that starts a download, and returns the path of the saved file.
  async function download(start) {
    const settings = { behavior: "allowAndName", downloadPath: profile, eventsEnabled: true }
    await send("Browser.setDownloadBehavior", settings)
    const saved = new Promise(resolve => events.on("Browser.downloadProgress", ({ params }) => {
      if (params.state === "completed") resolve(join(profile, params.guid))
    }))
    await start()
    return saved.finally(() => events.removeAllListeners("Browser.downloadProgress"))
  }

  async function stop() {
    send("Browser.close")
    await once(child, "exit")
  }

  // Chromium has a process group of its own, so no part of it is left to finish saving.
  async function crash() {
    process.kill(-child.pid, "SIGKILL")
    await once(child, "exit")
  }

  return { openTab, download, stop, crash }
}
