.choices { position: absolute; right: 1rem; bottom: 1rem; display: flex; gap: 0.3rem }

button {
  height: 3rem;
  padding-inline: 1.6rem;
  border: 1px solid var(--quiet);
  border-radius: 2rem;
  background: var(--night);
  font-size: 1.1rem;
  font-weight: 800;
  box-shadow: 0 6px 24px rgb(12 16 51 / 0.6);
}

b { font-weight: inherit; white-space: nowrap }
button:enabled:hover { background: var(--edge) }
.leading { border: 0; background: var(--lime); color: var(--night) }
.leading:enabled:hover { background: #dcff7a }

/* One low row on the grass, which leaves the whole vault in view. */
.practice { bottom: 0.4rem }
.practice button { height: 2.5rem; padding-inline: 0.75rem; font-size: 0.85rem; font-weight: 700 }

@media (width < 720px) {
  .choices { right: auto; left: 0.75rem; bottom: 0.5rem }
  button { height: 2.75rem; padding-inline: 1.2rem; font-size: 1rem }

  .practice { inset: auto 0.4rem 0.3rem }
  .practice button { flex: 1 1 auto; min-width: 0; height: 2.75rem; padding-inline: 0.2rem; border-radius: 0.6rem; font-size: 0.78rem; line-height: 1.15; white-space: normal }
}
