import { textOf } from "./chromium.mjs";

// These scripts make the browser treat the desk's canvas, or the others, in another way.
export const desk = `this.id === "desk"`;
export const others = `this.id !== "desk"`;
export const withPens = (which, pen) => `{
  const real = HTMLCanvasElement.prototype.getContext;
  HTMLCanvasElement.prototype.getContext = function (kind) { return ${which} ? ${pen} : real.call(this, kind) };
}`;
export const watched = (which, listener) =>
  withPens(which, `(this.oncontextlost = ${listener}, real.call(this, kind))`);

export const saysToReload = async page => /reload the page/.test(await textOf(page, ".coach p"));
