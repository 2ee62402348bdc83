#!/usr/bin/env node
// Double-taps a time while the page is too busy to hear the second tap, as it can be on a slow phone.
// The page tests' clock stands still while the page works, so they can't do this.
import assert from "node:assert/strict";
import { setTimeout as sleep } from "node:timers/promises";
import { evaluate, eventually, press, textOf, visit, withPage } from "./support/chromium.mjs";

// The first case has a time here on both sides of its timetable.
const time = { x: 511, y: 455 };

const tap = (page, timestamp) =>
  Promise.all([
    page("Input.dispatchTouchEvent", { type: "touchStart", touchPoints: [time], timestamp }),
    page("Input.dispatchTouchEvent", { type: "touchEnd", touchPoints: [], timestamp }),
  ]);

const sideUp = page => evaluate(page, () => JSON.parse(localStorage.case).scraps[0].pose.side);

await withPage(async page => {
  await visit(page);
  await press(page, "h".repeat(18) + "t");
  await evaluate(page, () => document.querySelector(".blank").click());

  // The browser may run the page's timer first, or the waiting tap, so this takes several tries.
  for (let count = 0; count < 12; count++) {
    const side = await sideUp(page);
    await evaluate(page, () => faults.stallAfterNextTap(600));
    const start = Date.now() / 1000;
    await Promise.all([tap(page, start), sleep(200).then(() => tap(page, start + 0.2))]);
    await eventually("the timetable flips", async () => (await sideUp(page)) !== side);
    await sleep(700);
    assert.equal(await textOf(page, ".blank b"), undefined, "a double-tap noted a time");
  }

  await tap(page);
  await eventually("a single tap is noted", async () => (await textOf(page, ".blank b")) === "7.40");
});
