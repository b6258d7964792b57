// Opens the built page in Chromium, on the real clock, and sends it input by the DevTools protocol.
import { spawn } from "node:child_process";
import { once } from "node:events";
import { mkdtemp, readFile, rm } from "node:fs/promises";
import { createServer } from "node:http";
import { tmpdir } from "node:os";
import { extname, join } from "node:path";
import { setTimeout as sleep } from "node:timers/promises";

const types = { ".html": "text/html", ".js": "text/javascript", ".css": "text/css" };

const flags = [
  "--headless", "--no-sandbox", "--disable-background-networking", "--remote-debugging-pipe",
  "--enable-unsafe-webgpu", "--enable-features=Vulkan", "--use-webgpu-adapter=swiftshader",
  "--use-vulkan=swiftshader", "--use-angle=swiftshader",
];

// The software GPU takes seconds over a frame, and these checks don't look at the picture. Frames
// can also be held back, so that a slow machine doesn't turn a quick press into a long one.
const prelude = `
  GPURenderPassEncoder.prototype.draw = () => {};
  const askForFrame = requestAnimationFrame;
  requestAnimationFrame = (run) => askForFrame((time) => window.holdsFrames ? requestAnimationFrame(run) : run(time));
`;

async function serve(request, response) {
  const path = request.url === "/" ? "/index.html" : request.url;
  const body = await readFile(join(process.env.SITE, path)).catch(() => null);
  response.writeHead(body ? 200 : 404, { "content-type": types[extname(path)] ?? "text/plain" });
  response.end(body);
}

function connect(browser) {
  const waiting = new Map();
  let lastId = 0, unread = "";
  browser.stdio[4].setEncoding("utf8").on("data", (text) => {
    const messages = (unread + text).split("\0");
    unread = messages.pop();
    for (const reply of messages.map((message) => JSON.parse(message))) waiting.get(reply.id)?.(reply);
  });

  return (method, params = {}, sessionId) => new Promise((resolve, reject) => {
    waiting.set(++lastId, ({ result, error }) => error ? reject(Error(error.message)) : resolve(result));
    browser.stdio[3].write(JSON.stringify({ id: lastId, method, params, sessionId }) + "\0");
  });
}

class Page {
  constructor(send) { this.send = send; }

  async read(expression) {
    const reply = await this.send("Runtime.evaluate", { expression, awaitPromise: true, returnByValue: true });
    if (reply.exceptionDetails) throw Error(reply.exceptionDetails.exception.description);
    return reply.result.value;
  }

  async until(expression) {
    while (!await this.read(`Boolean(${expression})`)) await sleep(50);
  }

  async frames(count) {
    for (let i = 0; i < count; i++) await this.read("new Promise(requestAnimationFrame)");
  }

  async betweenFrames(steps) {
    await this.read("window.holdsFrames = true");
    await steps();
    await this.read("window.holdsFrames = false");
  }

  // Each event is [milliseconds from now, type, x, y, the button that changed, those that are down].
  // They're sent together, so a busy page gets them late, stamped with when they happened.
  mouse(...events) {
    const now = Date.now();
    return Promise.all(events.map(([after, type, x, y, button, buttons]) => this.send(
      "Input.dispatchMouseEvent",
      { type, x, y, button, buttons, clickCount: 1, timestamp: (now + after) / 1000 },
    )));
  }

  async press(key) {
    for (const type of ["keyDown", "keyUp"]) await this.send("Input.dispatchKeyEvent", { type, key });
  }

  // The next save that the page makes.
  async saved() {
    await this.read("localStorage.removeItem('hill')");
    await this.until("localStorage.hill");
    return JSON.parse(await this.read("localStorage.hill"));
  }
}

// Runs the steps on the first hill, paused, in a window of 880 by 520.
export async function onFirstHill(steps) {
  const server = createServer(serve).listen(0, "127.0.0.1");
  await once(server, "listening");
  const profile = await mkdtemp(join(tmpdir(), "hill-"));
  const program = process.env.CHROME ?? process.env.CHROME_PATH ?? "chromium";
  const browser = spawn(program, [...flags, `--user-data-dir=${profile}`], {
    stdio: ["ignore", "ignore", "ignore", "pipe", "pipe"],
    timeout: 300_000,
  });
  const closed = once(browser, "close"), send = connect(browser);

  async function play() {
    const { targetId } = await send("Target.createTarget", { url: "about:blank" });
    const { sessionId } = await send("Target.attachToTarget", { targetId, flatten: true });
    const page = new Page((method, params) => send(method, params, sessionId));
    await page.send("Page.enable");
    await page.send("Page.addScriptToEvaluateOnNewDocument", { source: prelude });
    await page.send("Emulation.setDeviceMetricsOverride", { width: 880, height: 520, deviceScaleFactor: 1, mobile: false });
    await page.send("Page.navigate", { url: `http://127.0.0.1:${server.address().port}/` });
    await page.until("document.querySelector('canvas')?.width === 880");
    await page.press("p");
    await page.frames(3);
    await steps(page);
  }

  try {
    await Promise.race([play(), closed.then(() => { throw Error("Chromium has gone"); })]);
  } finally {
    send("Browser.close");
    await closed;
    server.close();
    await rm(profile, { recursive: true, force: true, maxRetries: 5 });
  }
}
