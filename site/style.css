@import "stet/look";

@palette { color: #a8281e; gray: warm }

:root {
  --brass: #f2b84b;
  --paper: #f5edd8;
  --ink: #27211c;
  --faded-ink: #665844;
  --red-ink: #a8281e;
  --rule: #c9b994;
  --typewriter: "American Typewriter", Courier, "Courier New", monospace;
  --radius: 4px;
  --font-size: 1rem;
  --font-sans: Georgia, "Times New Roman", serif;
  --font-heading: var(--font-sans);
}

.office {
  display: grid;
  grid-template-columns: minmax(0, 1fr) 25rem;
  grid-template-rows: minmax(0, 1fr);
  height: 100dvh;
  background: url(/grain.svg), #27170d;
}

.file {
  display: grid;
  grid-template-rows: auto 1fr;
  padding: 0 12px 12px;
  overflow: hidden auto;
  scrollbar-color: #7a5533 transparent;
}

.file > header {
  display: flex;
  align-items: center;
  gap: 6px;
  height: 3.25rem;
}

h1 {
  flex: 1;
  margin: 0;
  color: var(--brass);
  font-size: clamp(1.05rem, 2vw, 1.25rem);
  font-style: italic;
}

/* A button that's set into the wood. */
.inlaid {
  min-height: 40px;
  padding-inline: 11px;
  border: 1px solid rgb(242 184 75 / 0.3);
  color: #f6e4bb;
  background: rgb(0 0 0 / 0.28);
  font-size: 1rem;
  touch-action: manipulation;
}

.inlaid:hover:enabled {
  border-color: var(--brass);
}

.inlaid:focus-visible {
  outline-color: var(--brass);
}

dialog {
  background: var(--paper);
  color: var(--ink);
}

dialog button:not(.primary) {
  background: rgb(102 88 68 / 0.16);
}

.toasts {
  --toasts-inset: auto auto 4.5rem 1rem;
}

.desk {
  container-type: inline-size;
  display: grid;
  grid-template: auto 1fr auto / minmax(0, 1fr);
  user-select: none;
  -webkit-user-select: none;
}

.blotter {
  overflow: hidden;
  position: relative;
  background: url(/grain.svg), radial-gradient(ellipse at 45% 35%, #3b6650, #234234 55%, #12241c);
  box-shadow: inset 0 0 40px rgb(0 0 0 / 0.55);
}

#desk {
  position: absolute;
  inset: 0;
  width: 100%;
  height: 100%;
  touch-action: none;
  cursor: grab;
}

#desk.holding {
  cursor: grabbing;
}

#desk.pencilling {
  cursor: crosshair;
}

/* On an upright screen, the case file scrolls underneath the desk. */
@media (max-width: 900px) and (orientation: portrait) {
  .office {
    grid-template-columns: minmax(0, 1fr);
    grid-template-rows: minmax(0, 2fr) minmax(0, 1fr);
  }

  .toasts {
    --toasts-inset: 4rem 1rem auto auto;
  }
}

@media (max-width: 900px) and (orientation: landscape) {
  .office {
    grid-template-columns: minmax(0, 1fr) 21rem;
  }
}
