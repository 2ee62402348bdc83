@import "stet/look";

@palette { color: #a8281e; gray: warm }

:root {
  --brass: #f2b84b;
  --radius: 4px;
  --font-sans: Georgia, "Times New Roman", serif;
  --font-heading: var(--font-sans);
}

.office {
  display: grid;
  height: 100dvh;
}

.desk {
  display: grid;
  grid-template-rows: 1fr auto;
  user-select: none;
  -webkit-user-select: none;
}

.blotter {
  overflow: hidden;
  position: relative;
  background: url(/grain.svg), radial-gradient(ellipse at 45% 35%, #3b6650, #234234 55%, #12241c);
  box-shadow: inset 0 0 40px rgb(0 0 0 / 0.55);
}

#desk {
  position: absolute;
  inset: 0;
  width: 100%;
  height: 100%;
  touch-action: none;
  cursor: grab;
}

#desk.holding {
  cursor: grabbing;
}
