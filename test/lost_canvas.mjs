#!/usr/bin/env node
// If the browser keeps a canvas back for good, the page has to say what to do.
import assert from "node:assert/strict";
import { setTimeout as sleep } from "node:timers/promises";
import { evaluate, eventually, tryAll, visit } from "./support/chromium.mjs";
import { desk, others, saysToReload, watched, withPens } from "./support/pens.mjs";

const refused = which => withPens(which, "null");
const neverRestored = which => watched(which, "event => event.preventDefault()");

async function staysLost(page, reset, setUp) {
  await visit(page, setUp);
  await evaluate(page, "new Promise(done => requestAnimationFrame(() => requestAnimationFrame(done)))");
  await reset();
  await eventually("the page says to reload", () => saysToReload(page));
  await sleep(2000);
  assert(await saysToReload(page), "the page goes on saying so");
}

await tryAll({
  "the page says if the desk isn't restored": (page, reset) => staysLost(page, reset, neverRestored(desk)),
  "the page says if the print isn't restored": (page, reset) => staysLost(page, reset, neverRestored(others)),
  "the page says if the desk has no pen": page => staysLost(page, () => {}, refused(desk)),
  "the page says if the print has no pen": page => staysLost(page, () => {}, refused(others)),
});
