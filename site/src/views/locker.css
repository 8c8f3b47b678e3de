.locker { display: grid; gap: 0.5rem; min-width: 0; margin: 0; padding: 0; border: 0 }
legend { margin-bottom: 0.5rem; padding: 0 }

.poles { display: grid; grid-template-columns: repeat(4, minmax(0, 1fr)); gap: 0.35rem }

.poles button {
  display: grid;
  gap: 0;
  height: auto;
  padding: 0.35rem 0;
  border: 1px solid var(--edge);
  background: var(--night);
  line-height: 1.25;
}

.poles button[aria-pressed="true"] { border-color: var(--bend); background: color-mix(in srgb, var(--bend) 20%, var(--night)) }
.poles small { color: var(--quiet); font-size: 0.72rem; font-weight: 400 }

.grip { display: flex; align-items: center; gap: 0.75rem }
.grip input { flex: 1; min-width: 0; accent-color: var(--bend) }
.grip output { font-weight: 700; font-variant-numeric: tabular-nums }

p { margin: 0; color: var(--quiet); font-size: 0.82rem; line-height: 1.4 }
b { color: var(--speed); white-space: nowrap }
