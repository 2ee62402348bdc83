.newspaper {
  width: min(38rem, 100vw - 2rem);
  max-width: none;
  border-radius: 0;
  background: radial-gradient(#f3ead2 55%, #e2d2aa);
  text-align: center;
  rotate: -1deg;
  animation: spin-in 0.7s ease-out;
}

.newspaper :is(p, h2, h3) {
  margin: 0;
}

.nameplate {
  font-size: clamp(1.4rem, 5vw, 2.1rem);
  font-style: italic;
  font-weight: 700;
}

.dateline {
  border-block: 3px double;
  font-size: 0.85rem;
  font-variant: small-caps;
  letter-spacing: 0.06em;
}

h2 {
  padding-top: 10px;
  font-size: clamp(1.8rem, 8vw, 3.5rem);
  font-weight: 900;
  line-height: 1.1;
  text-transform: uppercase;
}

h3 {
  padding-bottom: 10px;
  font-size: 1.15rem;
  font-style: italic;
}

.report {
  padding-top: 12px;
  border-top: 1px solid;
  columns: 14rem;
  column-gap: 1.5rem;
  column-rule: 1px solid var(--rule);
  line-height: 1.35;
  text-align: left;
}

.report p + p {
  text-indent: 1em;
}

@keyframes spin-in {
  from {
    scale: 0.05;
    rotate: -540deg;
  }
}

@media (prefers-reduced-motion: reduce) {
  .newspaper {
    animation: none;
  }
}
