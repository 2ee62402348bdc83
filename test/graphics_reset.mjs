#!/usr/bin/env node
// Restarts Chromium's graphics process under the built site, as a driver's reset does. That wipes
// every canvas, and the page tests' browser has no way to do it.
import assert from "node:assert/strict";
import { spawn } from "node:child_process";
import { once } from "node:events";
import { mkdtemp, readFile, rm } from "node:fs/promises";
import { createServer } from "node:http";
import { tmpdir } from "node:os";
import { extname, join } from "node:path";
import { setTimeout as sleep } from "node:timers/promises";

const types = { ".html": "text/html", ".js": "text/javascript", ".css": "text/css", ".svg": "image/svg+xml" };

const server = createServer(async (request, response) => {
  const path = request.url === "/" ? "/index.html" : new URL(request.url, "http://127.0.0.1").pathname;
  const body = await readFile(join(process.env.SITE, path)).catch(() => null);
  response.writeHead(body ? 200 : 404, { "content-type": types[extname(path)] ?? "text/plain" }).end(body);
});
await once(server.listen(0, "127.0.0.1"), "listening");

// Opens the site in a browser of its own, whose canvases are on a GPU that's drawn in software.
async function withPage(play) {
  const profile = await mkdtemp(join(tmpdir(), "graphics-reset-"));
  const flags = `--headless --no-sandbox --remote-debugging-pipe --use-gl=angle --use-angle=swiftshader
    --enable-unsafe-swiftshader --ignore-gpu-blocklist --enable-gpu --enable-gpu-rasterization`;
  const browser = spawn(
    process.env.CHROME_PATH ?? process.env.CHROME ?? "chromium",
    [...flags.split(/\s+/), `--user-data-dir=${profile}`],
    { stdio: ["ignore", "ignore", "ignore", "pipe", "pipe"], timeout: 240_000 },
  );
  const closed = once(browser, "close");

  const waiting = new Map();
  let unread = "";
  browser.stdio[4].setEncoding("utf8").on("data", text => {
    const messages = (unread + text).split("\0");
    unread = messages.pop();
    for (const message of messages.map(JSON.parse)) waiting.get(message.id)?.(message);
  });

  async function send(method, params, sessionId) {
    const id = waiting.size + 1;
    browser.stdio[3].write(JSON.stringify({ id, method, params, sessionId }) + "\0");
    const reply = await Promise.race([new Promise(resolve => waiting.set(id, resolve)), closed]);
    assert(reply.result, `${method} failed: ${JSON.stringify(reply)}`);
    return reply.result;
  }

  try {
    const { targetId } = await send("Target.createTarget", { url: "about:blank" });
    const { sessionId } = await send("Target.attachToTarget", { targetId, flatten: true });
    const page = (method, params) => send(method, params, sessionId);
    await page("Page.enable");
    await page("Emulation.setDeviceMetricsOverride", { width: 1280, height: 800, deviceScaleFactor: 1, mobile: false });
    await page("Emulation.setEmulatedMedia", { features: [{ name: "prefers-reduced-motion", value: "reduce" }] });
    await play(page, () => send("Browser.crashGpuProcess"));
  } finally {
    browser.kill();
    await closed;
    await rm(profile, { recursive: true, force: true, maxRetries: 5 });
  }
}

async function evaluate(page, expression) {
  const reply = await page("Runtime.evaluate", { expression, returnByValue: true, awaitPromise: true });
  assert(!reply.exceptionDetails, JSON.stringify(reply.exceptionDetails));
  return reply.result.value;
}

async function eventually(what, holds) {
  const deadline = Date.now() + 60_000;
  while (!(await holds())) {
    assert(Date.now() < deadline, `timed out waiting until ${what}`);
    await sleep(200);
  }
}

const textOf = (page, selector) => evaluate(page, `document.querySelector("${selector}")?.textContent`);

// `setUp` is a script that runs before the page's own.
async function visit(page, setUp) {
  await page("Page.addScriptToEvaluateOnNewDocument", { source: setUp });
  await page("Page.navigate", { url: `http://127.0.0.1:${server.address().port}/` });
  await eventually("the case opens", () => evaluate(page, `!!document.querySelector("#desk")`));
}

async function press(page, keys) {
  for (const key of keys) {
    for (const type of ["keyDown", "keyUp"]) await page("Input.dispatchKeyEvent", { type, key });
  }
}

// The desk's pixels. They're read from a copy, since a canvas that's read is taken off the GPU.
async function picture(page) {
  const encoded = await evaluate(page, `(async () => {
    for (const _ of [1, 2]) await new Promise(requestAnimationFrame);
    const desk = document.querySelector("#desk");
    const pen = new OffscreenCanvas(desk.width, desk.height).getContext("2d", { willReadFrequently: true });
    pen.drawImage(desk, 0, 0);
    const { data } = pen.getImageData(0, 0, desk.width, desk.height);
    return btoa(Array.from(data, byte => String.fromCharCode(byte)).join(""));
  })()`);
  return Buffer.from(encoded, "base64");
}

function differences(one, other) {
  return one.reduce((count, byte, at) => count + (Math.abs(byte - other[at]) <= 64 ? 0 : 1), 0);
}

async function eventuallyShows(page, what, expected) {
  await eventually(what, async () => differences(expected, await picture(page)) === 0);
}

// These scripts make the browser treat the desk's canvas, or the others, in another way.
const desk = `this.id === "desk"`;
const others = `this.id !== "desk"`;
const withPens = (which, pen) => `{
  const real = HTMLCanvasElement.prototype.getContext;
  HTMLCanvasElement.prototype.getContext = function (kind) { return ${which} ? ${pen} : real.call(this, kind) };
}`;
const offTheGpu = which => withPens(which, `real.call(this, kind, { willReadFrequently: true })`);
const refused = which => withPens(which, "null");
const watched = (which, listener) =>
  withPens(which, `(this.oncontextlost = ${listener}, real.call(this, kind))`);
const neverRestored = which => watched(which, "event => event.preventDefault()");
const countLosses = `window.losses = 0;` + watched("true", "() => { losses++ }");

// A reset always takes the desk's canvas, so this wipes the others alone, by setting their width.
const listOthers = `window.others = new Set();` + withPens(others, "(others.add(this), real.call(this, kind))");
const wipeOthers = page => evaluate(page, `others.forEach(it => { it.width += 0; losses++ })`);

const saysToReload = async page => /reload the page/.test(await textOf(page, ".coach p"));

async function comesBack(page, reset, setUp, resets) {
  await visit(page, setUp + countLosses);
  await press(page, "h".repeat(18) + "t+n");
  const front = await picture(page);
  await press(page, "f");
  const back = await picture(page);
  await press(page, "f");
  assert(differences(front, back) > 10_000, "the timetable's two sides are printed");

  for (let count = 1; count <= resets; count++) {
    await evaluate(page, "losses = 0");
    await reset();
    await eventually("a canvas is wiped", () => evaluate(page, "losses > 0"));
    await eventuallyShows(page, `the desk is back after reset ${count}`, front);
    await eventually("the advice is back", async () => !(await saysToReload(page)));
    assert.equal(await textOf(page, ".coach label"), "9 of 9 joins");
    await press(page, "f");
    await eventuallyShows(page, `the timetable's back is printed after reset ${count}`, back);
    await press(page, "f");
    await picture(page);
  }
}

async function staysLost(page, reset, setUp) {
  await visit(page, setUp);
  await picture(page);
  await reset();
  await eventually("the page says to reload", () => saysToReload(page));
  await sleep(2000);
  assert(await saysToReload(page), "the page goes on saying so");
}

// The page gets no frames from before the reset until the browser has restored its canvases.
const unseen = (page, reset) => async () => {
  await evaluate(page, `window.held = []; window.request = requestAnimationFrame;
    window.requestAnimationFrame = callback => held.push(callback); new Promise(request)`);
  await reset();
  await sleep(3000);
  await evaluate(page, `window.requestAnimationFrame = request; held.forEach(it => request(it))`);
};

const trials = {
  "the desk comes back, twice": (page, reset) => comesBack(page, reset, "", 2),
  "it comes back if only the desk is wiped": (page, reset) => comesBack(page, reset, offTheGpu(others), 1),
  "it comes back if only the print is wiped": page => comesBack(page, () => wipeOthers(page), listOthers, 1),
  "it comes back if no frame saw the reset": (page, reset) => comesBack(page, unseen(page, reset), "", 1),
  "the page says if the desk isn't restored": (page, reset) => staysLost(page, reset, neverRestored(desk)),
  "the page says if the print isn't restored": (page, reset) => staysLost(page, reset, neverRestored(others)),
  "the page says if the desk has no pen": page => staysLost(page, () => {}, refused(desk)),
  "the page says if the print has no pen": page => staysLost(page, () => {}, refused(others)),
};

const untried = Object.entries(trials).values();

async function tryInTurn() {
  for (const [title, play] of untried) {
    try {
      await withPage(play);
      console.log(`ok: ${title}`);
    } catch (error) {
      console.log(`FAILED: ${title}: ${error.message}`);
      process.exitCode = 1;
    }
  }
}

await Promise.all([tryInTurn(), tryInTurn()]);
server.close();
