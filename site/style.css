@import "stet/look";

@palette { color: #a8281e; gray: warm }

.office {
  display: grid;
  height: 100dvh;
}

.blotter {
  position: relative;
  background: url(/grain.svg), radial-gradient(ellipse at 45% 35%, #3b6650, #234234 55%, #12241c);
  box-shadow: inset 0 0 40px rgb(0 0 0 / 0.55);
}

#desk {
  position: absolute;
  inset: 0;
  width: 100%;
  height: 100%;
  touch-action: none;
  cursor: grab;
}

#desk.holding {
  cursor: grabbing;
}
