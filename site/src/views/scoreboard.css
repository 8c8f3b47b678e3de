.corner { position: absolute; inset: 1rem 1rem auto auto; display: grid; gap: 0.4rem; justify-items: end; pointer-events: none }

.scoreboard {
  display: flex;
  align-items: center;
  gap: 1.25rem;
  margin: 0;
  padding: 0.4rem 0.9rem;
  border: 1px solid var(--edge);
  border-radius: 0.6rem;
  background: rgb(12 16 51 / 0.7);
}

button { border: 1px solid var(--quiet); border-radius: 2rem; background: var(--night); font-weight: 700; pointer-events: auto }
button:disabled { pointer-events: none }
.practice dt { color: var(--height); font-size: 1rem }

dt { color: var(--quiet); font-size: 0.68rem; font-weight: 700; letter-spacing: 0.08em; text-transform: uppercase }
dd { margin: 0; font-size: 1.1rem; font-weight: 750; font-variant-numeric: tabular-nums; line-height: 1.3 }

.misses { display: inline-flex; gap: 0.3rem }
.misses span { width: 0.8rem; height: 0.8rem; border: 2px solid var(--quiet); border-radius: 50% }
.misses .used { border-color: var(--bend); background: var(--bend) }

@media (width < 720px) {
  .corner { inset: 0 0 auto; display: flex; align-items: center; height: 3.1rem; padding-inline: 0.75rem; border-bottom: 1px solid var(--edge); background: rgb(12 16 51 / 0.7) }
  .scoreboard { flex: 1; gap: 1rem; padding: 0; border: 0; background: none; white-space: nowrap }
  button { padding-inline: 0.7rem; font-size: 0.82rem }
  dd { font-size: 0.95rem }
}
