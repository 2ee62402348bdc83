#!/usr/bin/env node
// Zooms in on a time with the wheel, and then taps it without moving the pointer. The page tests'
// wheel always turns at the middle of the canvas, wherever the pointer is, so they can't do this.
import assert from "node:assert/strict";
import { evaluate, eventually, press, textOf, visit, withPage } from "./support/chromium.mjs";

// Train 319's 6.56 is here, once the first case is mended.
const time = { x: 410, y: 455 };

const mouse = (page, type, more) => page("Input.dispatchMouseEvent", { type, ...time, ...more });
const poses = page => evaluate(page, () => JSON.parse(localStorage.case).scraps.map(it => it.pose));

// The knob rests to the right of that time, so it goes farther right as the view zooms in.
const knobLeft = page => evaluate(page, () => document.querySelector(".knob").getBoundingClientRect().left);

await withPage(async page => {
  await visit(page);
  await press(page, "h".repeat(18) + "t");
  await visit(page);
  await evaluate(page, () => document.querySelectorAll(".blank")[3].click());
  await eventually("the pencil is in hand", async () => /left Thornbury/.test(await textOf(page, ".coach p")));
  const before = await poses(page);

  await mouse(page, "mouseMoved");
  for (let notch = 0; notch < 3; notch++) {
    const left = await knobLeft(page);
    await mouse(page, "mouseWheel", { deltaX: 0, deltaY: -100 });
    await eventually("the view zooms in", async () => (await knobLeft(page)) > left);
  }
  assert.deepEqual(await poses(page), before, "the wheel moved a piece");
  assert(await evaluate(page, () => document.querySelector("[data-tip^=Undo]").disabled), "the wheel made a move");

  for (const type of ["mousePressed", "mouseReleased"]) await mouse(page, type, { button: "left", clickCount: 1 });
  await eventually("a time is noted", () => textOf(page, ".blank b"));
  assert.equal(await textOf(page, ".blank:has(b)"), "Out to Kingsholt6.56 train 319");
});
