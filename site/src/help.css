.help {
  width: min(36rem, 100vw - 2rem);
  max-width: none;
}

li + li {
  margin-top: 0.6em;
}

b,
li::marker {
  color: var(--red-ink);
}
