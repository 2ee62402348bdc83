// This runs in the browser before the page's own code, and lets a trial make canvases misbehave.
// `which` is "desk" for the canvas on the page, or "print" for those that scraps are cut from.
window.faults = (() => {
  // Calls `instead` whenever the page asks one of those canvases for its pen.
  function interceptPens(which, instead) {
    const getContext = HTMLCanvasElement.prototype.getContext;
    HTMLCanvasElement.prototype.getContext = function (kind, options) {
      const getPen = (given = options) => getContext.call(this, kind, given);
      return which === (this.id === "desk" ? "desk" : "print") ? instead(this, getPen) : getPen();
    };
  }

  function watch(which, see) {
    interceptPens(which, (canvas, getPen) => {
      see(canvas);
      return getPen();
    });
  }

  const requestFrame = window.requestAnimationFrame.bind(window);
  const heldFrames = [];
  const printCanvases = new Set();

  return {
    // How many canvases have been wiped, once `countWipes` has been called.
    wipes: 0,

    countWipes() {
      for (const which of ["desk", "print"]) watch(which, canvas => (canvas.oncontextlost = () => this.wipes++));
    },

    // The browser gives these canvases no pen to draw with.
    refusePens(which) {
      interceptPens(which, () => null);
    },

    // A reset of the graphics takes these canvases for good.
    neverRestore(which) {
      watch(which, canvas => (canvas.oncontextlost = event => event.preventDefault()));
    },

    // A reset spares the print, which is kept off the GPU. It always takes the desk's canvas.
    sparePrint() {
      interceptPens("print", (_, getPen) => getPen({ willReadFrequently: true }));
    },

    // Call this before the page starts, so that `wipePrint` can find the canvases.
    trackPrint() {
      watch("print", canvas => printCanvases.add(canvas));
    },

    // Setting a canvas's width wipes it.
    wipePrint() {
      for (const canvas of printCanvases) canvas.width += 0;
      this.wipes += printCanvases.size;
    },

    // The page gets no more frames until `releaseFrames`. This waits out the one that's under way.
    holdFrames() {
      window.requestAnimationFrame = callback => heldFrames.push(callback);
      return new Promise(requestFrame);
    },

    releaseFrames() {
      window.requestAnimationFrame = requestFrame;
      for (const callback of heldFrames.splice(0)) requestFrame(callback);
    },

    // The page is too busy to hear anything for this long, from the frame after the next tap.
    stallAfterNextTap(milliseconds) {
      const stall = () => {
        for (const end = performance.now() + milliseconds; performance.now() < end; );
      };
      addEventListener("pointerup", () => requestFrame(stall), { once: true });
    },
  };
})();
