// Opens the built site in Chromium, for a script that needs what a page test can't give it, such as
// the colors on the screen, or a phone's way of fitting a page.
import { spawn } from "node:child_process";
import { once } from "node:events";
import { mkdtemp, readFile, rm } from "node:fs/promises";
import { createServer } from "node:http";
import { tmpdir } from "node:os";
import { extname, join } from "node:path";

const types = { ".html": "text/html", ".js": "text/javascript", ".svg": "image/svg+xml" };

async function serve(request, response) {
  const path = new URL(request.url, "http://127.0.0.1").pathname.replace(/\/$/, "/index.html");
  const body = await readFile(join(process.env.SITE, path)).catch(() => null);
  response.writeHead(body ? 200 : 404, { "content-type": types[extname(path)] ?? "text/plain" });
  response.end(body);
}

// Runs in the page, which then gets a frame only when it's given one. So every run sees the same.
function takeOverFrames() {
  const waiting = new Map();
  let now = 0, count = 0;
  window.requestAnimationFrame = (callback) => (waiting.set(++count, callback), count);
  window.cancelAnimationFrame = (id) => waiting.delete(id);
  window.giveFrame = async () => {
    now += 100;
    const due = [...waiting.values()];
    waiting.clear();
    for (const callback of due) callback(now);
    await scheduler.postTask(() => {});
  };
  localStorage.muted = "true";
}

// Runs in the page. It presses the button that starts a night or ends a pause, and waits while the
// night stands still, which goes by the real clock. A script's own code in the page can call it too.
function startNight(button = ".panel .primary") {
  document.querySelector(button).click();
  return new Promise((go) => setTimeout(go, 500));
}

// Runs in the page.
async function readColors(png, points) {
  const picture = await createImageBitmap(new Blob([Uint8Array.from(atob(png), (c) => c.charCodeAt())]));
  const pen = new OffscreenCanvas(picture.width, picture.height).getContext("2d");
  pen.drawImage(picture, 0, 0);
  return points.map(([x, y]) => [...pen.getImageData(Math.floor(x), Math.floor(y), 1, 1).data.slice(0, 3)]);
}

// Gives a function that sends a command by the DevTools protocol, and waits for its result.
function connect(browser) {
  const pending = new Map();
  let count = 0, unread = "";
  browser.stdio[4].setEncoding("utf8").on("data", (text) => {
    const messages = (unread + text).split("\0");
    unread = messages.pop();
    for (const reply of messages.map((message) => JSON.parse(message))) pending.get(reply.id)?.(reply);
  });

  const ended = once(browser, "exit").then(() => ({ error: { message: "Chromium has stopped" } }));
  return async (method, params, sessionId) => {
    const answered = new Promise((resolve) => pending.set(++count, resolve));
    browser.stdio[3].write(JSON.stringify({ id: count, method, params, sessionId }) + "\0");
    const reply = await Promise.race([answered, ended]);
    if (reply.error) throw new Error(`${method}: ${reply.error.message}`);
    return reply.result;
  };
}

// Each page has a storage of its own. A mobile one is a phone or a tablet, with a touch screen.
async function openPage(command, address, size, { mobile = false } = {}) {
  const { browserContextId } = await command("Target.createBrowserContext");
  const { targetId } = await command("Target.createTarget", { url: "about:blank", browserContextId });
  const { sessionId } = await command("Target.attachToTarget", { targetId, flatten: true });
  const send = (method, params) => command(method, params, sessionId);
  const run = async (code, ...values) => {
    const expression = `(${code})(...${JSON.stringify(values)})`;
    const reply = await send("Runtime.evaluate", { expression, awaitPromise: true, returnByValue: true });
    if (reply.exceptionDetails) throw new Error(reply.exceptionDetails.exception.description);
    return reply.result.value;
  };

  const resize = ([width, height]) => send("Emulation.setDeviceMetricsOverride", { width, height, deviceScaleFactor: 1, mobile });

  await send("Page.enable");
  await resize(size);
  await send("Emulation.setTouchEmulationEnabled", { enabled: mobile });
  await send("Emulation.setFocusEmulationEnabled", { enabled: true });
  await send("Page.addScriptToEvaluateOnNewDocument", { source: `(${takeOverFrames})(); ${startNight}` });
  await send("Page.navigate", { url: address });
  await run(async () => {
    while (!document.querySelector(".picture")) await new Promise((go) => setTimeout(go, 20));
  });

  return {
    run,
    resize: async (size) => {
      await run(() => void (window.resized = new Promise((go) => addEventListener("resize", go))));
      await resize(size);
      await run(async () => void (await resized));
    },
    wait: (time) => run((time) => new Promise((go) => setTimeout(go, time)), time),
    close: () => command("Target.disposeBrowserContext", { browserContextId }),
    giveFrames: (count) => run(async (count) => { while (count-- > 0) await giveFrame(); }, count),
    startNight: (...button) => run(startNight, ...button),

    // The first frame takes no time, so there's one more than the tenths of a second that pass.
    async playFor(tenths, ...button) {
      await this.startNight(...button);
      await this.giveFrames(tenths + 1);
    },
    touch: async (...path) => {
      for (const [i, [x, y]] of path.entries()) {
        await send("Input.dispatchTouchEvent", { type: i ? "touchMove" : "touchStart", touchPoints: [{ x, y }] });
      }

      await send("Input.dispatchTouchEvent", { type: "touchEnd", touchPoints: [] });
    },
    pointAt: ([x, y]) => send("Input.dispatchMouseEvent", { type: "mouseMoved", x, y }),
    pen: (type, [x, y], how) => send("Input.dispatchMouseEvent", { type, x, y, pointerType: "pen", ...how }),
    colorsAt: async (points) => run(readColors, (await send("Page.captureScreenshot")).data, points),
  };
}

// Calls `work` with a function that opens a page, and then cleans up.
export async function withChromium(work) {
  const server = createServer(serve).listen(0, "127.0.0.1");
  const profile = await mkdtemp(join(tmpdir(), "tapir-"));
  const flags = ["--headless", "--remote-debugging-pipe", `--user-data-dir=${profile}`, "--force-color-profile=srgb"];

  // The same setting decides this for the page tests.
  if (process.env.STET_NO_BROWSER_SANDBOX === "1") flags.push("--no-sandbox");
  const program = process.env.CHROME ?? process.env.CHROME_PATH ?? "chromium";
  const browser = spawn(program, flags, { stdio: ["ignore", "ignore", "ignore", "pipe", "pipe"], timeout: 300_000 });
  const ended = once(browser, "exit");
  const command = connect(browser);
  try {
    await work((path, ...device) => openPage(command, `http://127.0.0.1:${server.address().port}${path}`, ...device));
  } finally {
    await command("Browser.close").catch(() => browser.kill());
    await ended;
    server.close();
    await rm(profile, { recursive: true, force: true, maxRetries: 10 });
  }
}
