// Opens the built site in Chromium, for what a page test can't have: forced colors, and scrollbars
// that take up room.
import { spawn } from 'node:child_process'
import { once } from 'node:events'
import fs from 'node:fs'
import http from 'node:http'
import os from 'node:os'
import path from 'node:path'

const types = { '.html': 'text/html', '.js': 'text/javascript', '.svg': 'image/svg+xml' }

function serve(request, response) {
  const [pathname] = request.url.split('?')
  const file = path.join(process.env.SITE, pathname === '/' ? 'index.html' : pathname)
  if (!fs.existsSync(file)) return response.writeHead(404).end()
  response.writeHead(200, { 'content-type': types[path.extname(file)] }).end(fs.readFileSync(file))
}

// Gives a function that sends a command of the DevTools protocol, and waits for its answer.
function connect(browser) {
  const waiting = []
  let unread = ''
  browser.stdio[4].setEncoding('utf8').on('data', data => {
    const messages = (unread + data).split('\0')
    unread = messages.pop()
    for (const message of messages.map(text => JSON.parse(text))) waiting[message.id]?.(message)
  })

  return (method, params, sessionId) => new Promise((resolve, reject) => {
    const id = waiting.push(({ result, error }) => error ? reject(Error(error.message)) : resolve(result)) - 1
    browser.stdio[3].write(JSON.stringify({ id, method, params, sessionId }) + '\0')
  })
}

async function openTab(send, url, { height = 800, contrastTheme }) {
  const { browserContextId } = await send('Target.createBrowserContext')
  const { targetId } = await send('Target.createTarget', { url: 'about:blank', browserContextId })
  const { sessionId } = await send('Target.attachToTarget', { targetId, flatten: true })
  const command = (method, params) => send(method, params, sessionId)

  // Calls a function in the page, once the page has been drawn.
  async function run(code, ...values) {
    const expression = `new Promise(drawn => requestAnimationFrame(() => requestAnimationFrame(drawn)))
      .then(() => (${code})(...${JSON.stringify(values)}))`
    const answer = await command('Runtime.evaluate', { expression, awaitPromise: true, returnByValue: true })
    if (answer.exceptionDetails) throw Error(answer.exceptionDetails.exception.description)
    return answer.result.value
  }

  // The pointer stays there, as a player's does.
  async function click(selector) {
    const { x, y, width, height } = await run(selector => {
      const element = document.querySelector(selector)
      element.scrollIntoView({ block: 'nearest' })
      return element.getBoundingClientRect().toJSON()
    }, selector)
    for (const type of ['mouseMoved', 'mousePressed', 'mouseReleased']) {
      await command('Input.dispatchMouseEvent', { type, x: x + width / 2, y: y + height / 2, button: 'left', clickCount: 1 })
    }
  }

  // Leaves a picture of the window in the page, as `pixelsIn`, which gives a box's [r, g, b]s.
  async function takePicture() {
    await run(() => document.getAnimations().forEach(fade => fade.finish()))
    await run(async png => {
      const bitmap = await createImageBitmap(new Blob([Uint8Array.from(atob(png), c => c.charCodeAt(0))]))
      const pen = new OffscreenCanvas(bitmap.width, bitmap.height).getContext('2d', { willReadFrequently: true })
      pen.drawImage(bitmap, 0, 0)
      window.pixelsIn = ({ x, y, width, height }) => {
        const { data } = pen.getImageData(...[x, y, width, height].map(n => n * devicePixelRatio))
        return Array.from({ length: data.length / 4 }, (_, i) => [...data.slice(4 * i, 4 * i + 3)])
      }
    }, (await command('Page.captureScreenshot')).data)
  }

  // With two of the screen's pixels to each of the page's, thin letters reach their full color.
  await command('Emulation.setDeviceMetricsOverride', { width: 1280, height, deviceScaleFactor: 2, mobile: false })
  const media = { 'prefers-reduced-motion': 'reduce' }
  if (contrastTheme) Object.assign(media, { 'forced-colors': 'active', 'prefers-color-scheme': contrastTheme })
  await command('Emulation.setEmulatedMedia', { features: Object.entries(media).map(([name, value]) => ({ name, value })) })
  await command('Page.navigate', { url })
  while (!await run(() => document.querySelector('.scene') !== null));
  return { run, click, takePicture }
}

export function expect(holds, complaint) {
  if (holds) return
  console.error(complaint)
  process.exitCode = 1
}

// Calls `use` with a function that opens the page with a query, in a window that's 1280 pixels wide.
// Its options are the window's `height`, and a `contrastTheme` of "light" or "dark".
export async function inChromium({ hasScrollbars }, use) {
  const server = http.createServer(serve).listen(0, '127.0.0.1')
  await once(server, 'listening')
  const profile = fs.mkdtempSync(path.join(os.tmpdir(), 'carts-chromium-'))
  const flags = ['--headless', '--remote-debugging-pipe', `--user-data-dir=${profile}`]
  if (!hasScrollbars) flags.push('--hide-scrollbars')
  if (process.getuid() === 0) flags.push('--no-sandbox')
  const program = process.env.CHROME_PATH ?? process.env.CHROME ?? 'chromium'
  const browser = spawn(program, flags, { stdio: ['ignore', 'ignore', 'ignore', 'pipe', 'pipe'], timeout: 300_000 })
  const closed = new Promise(resolve => browser.on('close', resolve)).then(() => server.close())
  const send = connect(browser)
  try {
    await use((query, options) => openTab(send, `http://127.0.0.1:${server.address().port}/${query}`, options))
  } finally {
    send('Browser.close')
    await closed
    fs.rmSync(profile, { recursive: true, force: true, maxRetries: 5 })
  }
}
