#!/usr/bin/env node
// If the browser keeps a canvas back for good, the page has to say what to do.
import assert from "node:assert/strict";
import { setTimeout as sleep } from "node:timers/promises";
import { eventually, saysToReload, tryAll, visit, waitTwoFrames } from "./support/chromium.mjs";

async function staysLost(page, reset, setUp) {
  await visit(page, setUp);
  await waitTwoFrames(page);
  await reset();
  await eventually("the page says to reload", () => saysToReload(page));
  await sleep(2000);
  assert(await saysToReload(page), "the page goes on saying so");
}

const noReset = () => {};

await tryAll({
  "the page says if the desk isn't restored": (page, reset) => staysLost(page, reset, () => faults.neverRestore("desk")),
  "the page says if the print isn't restored": (page, reset) => staysLost(page, reset, () => faults.neverRestore("print")),
  "the page says if the desk has no pen": page => staysLost(page, noReset, () => faults.refusePens("desk")),
  "the page says if the print has no pen": page => staysLost(page, noReset, () => faults.refusePens("print")),
});
