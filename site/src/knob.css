.knob:not([hidden]) {
  position: absolute;
  display: grid;
  place-items: center;
  width: 36px;
  height: 36px;
  translate: -50% -50%;
  border-radius: 50%;
  color: #3b2708;
  background: radial-gradient(circle at 35% 30%, #ffe6a3, var(--brass) 55%, #a8741c);
  box-shadow: 0 2px 6px rgb(0 0 0 / 0.6);
  cursor: grab;
  touch-action: none;
}

.spoke {
  position: absolute;
  inset: 0;
  width: 100%;
  height: 100%;
  stroke: var(--brass);
  stroke-width: 2;
  stroke-dasharray: 5 4;
  pointer-events: none;
}
