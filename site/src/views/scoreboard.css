.scoreboard {
  position: absolute;
  inset: 1rem 1rem auto auto;
  display: flex;
  gap: 1.25rem;
  margin: 0;
  padding: 0.4rem 0.9rem;
  border: 1px solid var(--edge);
  border-radius: 0.6rem;
  background: rgb(12 16 51 / 0.7);
  pointer-events: none;
}

dt { color: var(--quiet); font-size: 0.68rem; font-weight: 700; letter-spacing: 0.08em; text-transform: uppercase }
dd { margin: 0; font-size: 1.1rem; font-weight: 750; font-variant-numeric: tabular-nums; line-height: 1.3 }

.misses { display: inline-flex; gap: 0.3rem }
.misses span { width: 0.8rem; height: 0.8rem; border: 2px solid var(--quiet); border-radius: 50% }
.misses .used { border-color: var(--bend); background: var(--bend) }

@media (width < 720px) {
  .scoreboard { inset: 0 0 auto; justify-content: space-between; padding: 0.4rem 0.75rem; border-width: 0 0 1px; border-radius: 0 }
  dd { font-size: 0.95rem }
}
