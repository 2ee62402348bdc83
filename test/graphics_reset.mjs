#!/usr/bin/env node
// Restarts Chromium's graphics process under the built site, as a driver's reset does. That wipes
// every canvas, and the page tests' browser has no way to do it.
import assert from "node:assert/strict";
import { setTimeout as sleep } from "node:timers/promises";
import { evaluate, eventually, press, saysToReload, textOf, tryAll, visit, waitTwoFrames } from "./support/chromium.mjs";

// The desk's pixels. They're read from a copy, since a canvas that's read is taken off the GPU.
async function picture(page) {
  await waitTwoFrames(page);
  const encoded = await evaluate(page, () => {
    const desk = document.querySelector("#desk");
    const pen = new OffscreenCanvas(desk.width, desk.height).getContext("2d", { willReadFrequently: true });
    pen.drawImage(desk, 0, 0);
    const { data } = pen.getImageData(0, 0, desk.width, desk.height);
    return btoa(Array.from(data, byte => String.fromCharCode(byte)).join(""));
  });
  return Buffer.from(encoded, "base64");
}

function differences(one, other) {
  return one.reduce((count, byte, at) => count + (Math.abs(byte - other[at]) <= 64 ? 0 : 1), 0);
}

async function eventuallyShows(page, what, expected) {
  await eventually(what, async () => differences(expected, await picture(page)) === 0);
}

// `setUp` runs in the browser before the page does, and `reset` wipes some of its canvases.
async function comesBack(page, { setUp = () => {}, reset, resets = 1 }) {
  await visit(page, setUp, () => faults.countWipes());
  await press(page, "h".repeat(18) + "t+n");
  const front = await picture(page);
  await press(page, "f");
  const back = await picture(page);
  await press(page, "f");
  assert(differences(front, back) > 10_000, "the timetable's two sides are printed");

  for (let count = 1; count <= resets; count++) {
    await evaluate(page, () => (faults.wipes = 0));
    await reset();
    await eventually("a canvas is wiped", () => evaluate(page, () => faults.wipes > 0));
    await eventuallyShows(page, `the desk is back after reset ${count}`, front);
    await eventually("the advice is back", async () => !(await saysToReload(page)));
    assert.equal(await textOf(page, ".coach label"), "9 of 9 joins");
    await press(page, "f");
    await eventuallyShows(page, `the timetable's back is printed after reset ${count}`, back);
    await press(page, "f");
    await picture(page);
  }
}

// The page gets no frames from before the reset until the browser has restored its canvases.
async function resetBetweenFrames(page, reset) {
  await evaluate(page, () => faults.holdFrames());
  await reset();
  await sleep(3000);
  await evaluate(page, () => faults.releaseFrames());
}

await tryAll({
  "the desk comes back, twice": (page, reset) => comesBack(page, { reset, resets: 2 }),
  "it comes back if only the desk is wiped": (page, reset) =>
    comesBack(page, { setUp: () => faults.sparePrint(), reset }),
  "it comes back if only the print is wiped": page =>
    comesBack(page, { setUp: () => faults.trackPrint(), reset: () => evaluate(page, () => faults.wipePrint()) }),
  "it comes back if no frame saw the reset": (page, reset) =>
    comesBack(page, { reset: () => resetBetweenFrames(page, reset) }),
});
