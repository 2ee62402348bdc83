.toolbar {
  display: flex;
  flex-wrap: wrap;
  justify-content: center;
  gap: 6px clamp(10px, 2.5vw, 32px);
  padding: 9px;
  background: url(/grain.svg), linear-gradient(#4a2e1b, #2e1b10);
  border-top: 1px solid #7a5533;
}

.toolbar > div {
  display: flex;
  gap: 4px;
}

/* A phone has no room for these, and pinches instead. */
@media (max-width: 540px) {
  .toolbar > .zooming {
    display: none;
  }
}
