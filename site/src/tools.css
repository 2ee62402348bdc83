.toolbar {
  display: flex;
  flex-wrap: wrap;
  justify-content: center;
  gap: 6px clamp(10px, 2.5vw, 32px);
  padding: 9px;
  background: url(/grain.svg), linear-gradient(#4a2e1b, #2e1b10);
  border-top: 1px solid #7a5533;
}

.toolbar > div {
  display: flex;
  gap: 4px;
}

/* Its label changes, which mustn't shift the other buttons. */
.hint {
  width: 6.1rem;
  padding-inline: 0;
}

/* A phone has no room for these, and pinches instead. */
@container (max-width: 560px) {
  .toolbar > .zooming {
    display: none;
  }
}

@container (max-width: 640px) {
  .toolbar button {
    gap: 4px;
    padding-inline: 8px;
    font-size: 0.9rem;
  }

  .hint {
    width: 5.4rem;
  }
}

/* To stay on one row, a button that has a word does without its icon. */
@container (max-width: 410px) {
  .toolbar button:not([aria-label]) > :global(svg) {
    display: none;
  }

  .hint {
    width: 4.2rem;
  }
}
