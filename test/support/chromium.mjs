// Serves the built site, and drives it in a real Chromium, on the real clock.
import assert from "node:assert/strict";
import { spawn } from "node:child_process";
import { once } from "node:events";
import { mkdtemp, readFile, rm } from "node:fs/promises";
import { createServer } from "node:http";
import { tmpdir } from "node:os";
import { extname, join } from "node:path";
import { setTimeout as sleep } from "node:timers/promises";

const types = { ".html": "text/html", ".js": "text/javascript", ".css": "text/css", ".svg": "image/svg+xml" };

const server = createServer(async (request, response) => {
  const path = request.url === "/" ? "/index.html" : new URL(request.url, "http://127.0.0.1").pathname;
  const body = await readFile(join(process.env.SITE, path)).catch(() => null);
  response.writeHead(body ? 200 : 404, { "content-type": types[extname(path)] ?? "text/plain" }).end(body);
});
await once(server.listen(0, "127.0.0.1").unref(), "listening");

// Opens the site in a browser of its own, whose canvases are on a GPU that's drawn in software.
// `play` gets a function that sends DevTools commands to the page, and one that resets the graphics.
export async function withPage(play) {
  const profile = await mkdtemp(join(tmpdir(), "torn-timetable-"));
  const flags = `--headless --no-sandbox --remote-debugging-pipe --use-gl=angle --use-angle=swiftshader
    --enable-unsafe-swiftshader --ignore-gpu-blocklist --enable-gpu --enable-gpu-rasterization`;
  const browser = spawn(
    process.env.CHROME_PATH ?? process.env.CHROME ?? "chromium",
    [...flags.split(/\s+/), `--user-data-dir=${profile}`],
    { stdio: ["ignore", "ignore", "ignore", "pipe", "pipe"], timeout: 240_000 },
  );
  const closed = once(browser, "close");

  const waiting = new Map();
  let unread = "";
  browser.stdio[4].setEncoding("utf8").on("data", text => {
    const messages = (unread + text).split("\0");
    unread = messages.pop();
    for (const message of messages.map(JSON.parse)) waiting.get(message.id)?.(message);
  });

  async function send(method, params, sessionId) {
    const id = waiting.size + 1;
    browser.stdio[3].write(JSON.stringify({ id, method, params, sessionId }) + "\0");
    const reply = await Promise.race([new Promise(resolve => waiting.set(id, resolve)), closed]);
    assert(reply.result, `${method} failed: ${JSON.stringify(reply)}`);
    return reply.result;
  }

  try {
    const { targetId } = await send("Target.createTarget", { url: "about:blank" });
    const { sessionId } = await send("Target.attachToTarget", { targetId, flatten: true });
    const page = (method, params) => send(method, params, sessionId);
    await page("Page.enable");
    await page("Emulation.setDeviceMetricsOverride", { width: 1280, height: 800, deviceScaleFactor: 1, mobile: false });
    await page("Emulation.setEmulatedMedia", { features: [{ name: "prefers-reduced-motion", value: "reduce" }] });
    await play(page, () => send("Browser.crashGpuProcess"));
  } finally {
    browser.kill();
    await closed;
    await rm(profile, { recursive: true, force: true, maxRetries: 5 });
  }
}

// Runs a function in the browser. It sees the page's globals and `faults`, but none of this script's.
export async function evaluate(page, inBrowser, ...args) {
  const expression = `(${inBrowser})(...${JSON.stringify(args)})`;
  const reply = await page("Runtime.evaluate", { expression, returnByValue: true, awaitPromise: true });
  assert(!reply.exceptionDetails, JSON.stringify(reply.exceptionDetails));
  return reply.result.value;
}

export async function eventually(what, holds) {
  const deadline = Date.now() + 60_000;
  while (!(await holds())) {
    assert(Date.now() < deadline, `timed out waiting until ${what}`);
    await sleep(200);
  }
}

export const textOf = (page, selector) => evaluate(page, it => document.querySelector(it)?.textContent, selector);

export const saysToReload = async page => /reload the page/.test(await textOf(page, ".coach p"));

export async function waitTwoFrames(page) {
  await evaluate(page, () => new Promise(done => requestAnimationFrame(() => requestAnimationFrame(done))));
}

const faultsScript = await readFile(new URL("faults.js", import.meta.url), "utf8");

// Each of `setUps` is a function that runs in the browser before the page's own code.
export async function visit(page, ...setUps) {
  for (const source of [faultsScript, ...setUps.map(setUp => `(${setUp})()`)]) {
    await page("Page.addScriptToEvaluateOnNewDocument", { source });
  }
  await page("Page.navigate", { url: `http://127.0.0.1:${server.address().port}/` });
  await eventually("the case opens", () => evaluate(page, () => !!document.querySelector("#desk")));
}

export async function press(page, keys) {
  for (const key of keys) {
    for (const type of ["keyDown", "keyUp"]) await page("Input.dispatchKeyEvent", { type, key });
  }
}

// Plays each trial in a browser of its own, two at a time, and fails the script if any of them fails.
export async function tryAll(trials) {
  const untried = Object.entries(trials).values();

  async function tryInTurn() {
    for (const [title, play] of untried) {
      try {
        await withPage(play);
        console.log(`ok: ${title}`);
      } catch (error) {
        console.log(`FAILED: ${title}: ${error.message}`);
        process.exitCode = 1;
      }
    }
  }

  await Promise.all([tryInTurn(), tryInTurn()]);
}
