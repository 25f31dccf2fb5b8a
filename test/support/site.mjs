// Serves the built page, and an empty one at /blank.html, for as long as the script runs.
import { once } from "node:events"
import { readFile } from "node:fs/promises"
import { createServer } from "node:http"
import { extname, join } from "node:path"

const types = { ".html": "text/html", ".js": "text/javascript", ".css": "text/css", ".svg": "image/svg+xml" }

async function serve(request, response) {
  const { pathname } = new URL(request.url, "http://127.0.0.1")
  const body = pathname === "/blank.html"
    ? "<!doctype html>"
    : await readFile(join(process.env.SITE, pathname)).catch(() => null)
  response.writeHead(body ? 200 : 404, { "content-type": types[extname(pathname)] ?? "text/plain" })
  response.end(body)
}

// Returns the site's address.
export async function serveSite() {
  const server = createServer(serve).listen(0, "127.0.0.1").unref()
  await once(server, "listening")
  return `http://127.0.0.1:${server.address().port}`
}
