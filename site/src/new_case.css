.rank {
  display: flex;
  align-items: center;
  width: 100%;
  padding: 8px 12px;
  border: 1px solid var(--rule);
  border-radius: var(--radius);
  cursor: pointer;
}

.rank:has(:checked) {
  border-color: var(--red-ink);
  background: rgb(255 255 255 / 0.5);
}

.rank small {
  display: block;
  font-size: 0.9rem;
}
