.timeline { grid-area: timeline; padding: 0.4rem 1rem 0.9rem; background: var(--night) }
header { display: flex; align-items: center; gap: 0.75rem; min-height: 2.25rem }
.stop { flex: none; height: 2.25rem; min-height: 0; padding-inline: 0.9rem; border: 0; border-radius: 2rem; background: var(--bend); color: var(--night); font-weight: 800 }

.legend { display: flex; gap: 0.25rem; margin: 0; font-size: 0.85rem }
.legend div { display: flex; align-items: baseline; gap: 0.4rem; width: 8.75rem }
.legend dt { color: var(--quiet) }
.legend dd { margin: 0; font-weight: 650; font-variant-numeric: tabular-nums; white-space: nowrap }

.legend dt::before {
  content: "";
  display: inline-block;
  width: 0.7em;
  height: 0.7em;
  margin-right: 0.4em;
  border-radius: 50%;
  background: var(--strand);
}

.ghost-key { margin-left: auto; color: var(--quiet); font-size: 0.8rem; white-space: nowrap }
.ghost-key::before { content: ""; display: inline-block; width: 1.4rem; margin: 0 0.4rem 0.25em 0; border-top: 2px dashed var(--chalk) }
@media (width < 1100px) { .ghost-key { display: none } }

.speed { --strand: var(--speed) }
.bend { --strand: var(--bend) }
.height { --strand: var(--height) }
.lost { --strand: var(--lost) }

.ribbon { position: relative; height: clamp(72px, 14dvh, 120px); border-radius: 0.4rem; background: var(--panel) }
.ribbon:has(:focus-visible) { outline: 2px solid var(--ring); outline-offset: 2px }
canvas { display: block; width: 100%; height: 100%; border-radius: inherit }

p { position: absolute; inset: 0; display: grid; place-items: center; margin: 0; padding: 0 1rem; color: var(--quiet); font-size: 0.85rem; text-align: center }

/* The slider is invisible, and lies over the ribbon, whose own line shows its place. */
input { position: absolute; inset: 0; width: 100%; height: 100%; margin: 0; opacity: 0; cursor: ew-resize }
input:disabled { cursor: default }

@media (width < 720px) {
  .timeline { padding-inline: 0.75rem }
  .ribbon { height: 5.25rem }
  .legend { flex: 1; font-size: 0.75rem; line-height: 1.25 }
  .legend div { flex: 1; flex-direction: column; gap: 0; width: auto }
}
