.logbook { display: grid; gap: 0.5rem; min-width: 0; margin: 0; padding: 0; border: 0 }
legend { margin-bottom: 0.5rem; padding: 0 }

.height { display: flex; align-items: center; gap: 0.75rem }
.height input { flex: 1; min-width: 0; accent-color: var(--height) }
.height output { font-weight: 700; font-variant-numeric: tabular-nums }

p { margin: 0; color: var(--quiet); font-size: 0.82rem; line-height: 1.4 }
ol { display: grid; gap: 0.25rem; margin: 0; padding: 0; list-style: none }
li { margin: 0 }

button {
  justify-content: space-between;
  width: 100%;
  padding-inline: 0.6rem;
  border: 1px solid var(--edge);
  background: var(--night);
  font-size: 0.8rem;
  font-weight: 400;
}

button[aria-pressed="true"] { border-color: var(--height); background: color-mix(in srgb, var(--height) 15%, var(--night)) }
