.panel {
  grid-area: panel;
  display: flex;
  flex-direction: column;
  gap: 1.1rem;
  padding: 1rem 1.25rem;
  overflow-y: auto;
  border-left: 1px solid var(--edge);
  background: var(--panel);
}

header { display: flex; align-items: center; justify-content: space-between }
h1 { margin: 0; color: var(--bend); font-size: 1.4rem; font-style: italic; font-weight: 800; letter-spacing: -0.01em }
h1 span { color: var(--chalk) }

.news { display: grid; gap: 0.6rem }
.result { padding: 0.6rem 0.9rem; border-radius: 0.6rem; background: var(--lime); color: var(--night) }
.result h2 { color: inherit }
.result p { margin: 0; font-size: 1.35rem; font-style: italic; font-weight: 800; line-height: 1.25 }

.scorecard { display: grid; gap: 0.5rem }
.scorecard button { border-color: var(--edge); background: var(--night) }
.scorecard p { margin: 0; color: var(--quiet); font-size: 0.82rem; line-height: 1.4 }
.scorecard ol { display: flex; flex-wrap: wrap; gap: 0.3rem; margin: 0; padding: 0; list-style: none }
.scorecard li { margin: 0; padding: 0.1rem 0.5rem; border-radius: 0.35rem; background: var(--night); font-size: 0.82rem }
.scorecard b { color: var(--bend); letter-spacing: 0.08em }
.scorecard .cleared b { color: var(--lime) }

details { border-color: var(--edge); font-size: 0.85rem }

@media (width < 960px) {
  .panel { padding-inline: max(0.75rem, 50% - 18rem); border-left: 0 }
}
