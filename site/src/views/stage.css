.stage { grid-area: stage; position: relative; min-height: 0; overflow: hidden; outline: none; user-select: none }
canvas { position: absolute; inset: 0; width: 100%; height: 100%; -webkit-tap-highlight-color: transparent }
canvas.is-ready { cursor: pointer; touch-action: manipulation }
canvas.is-vaulting { cursor: pointer; touch-action: none }
.stage:focus-visible canvas.is-ready { outline: 2px solid var(--quiet); outline-offset: -2px }

.prompt {
  position: absolute;
  inset: 1rem auto auto 1.25rem;
  display: grid;
  text-shadow: 0 2px 10px var(--night);
  pointer-events: none;
}

.prompt strong { font-size: clamp(1.4rem, 3vw, 2.2rem); font-style: italic; font-weight: 800; line-height: 1.15 }
.prompt small { color: var(--quiet); font-size: 0.72rem; font-weight: 700; letter-spacing: 0.04em }
.prompt span { color: var(--ghost) }
.prompt kbd { margin-left: 0.6em; padding: 0 0.45em; border: 1px solid var(--quiet); background: none; color: inherit }
.is-swing strong, .is-turn strong, .is-cleared strong { color: var(--lime) }
.is-plant strong, .is-missed strong { color: var(--bend) }
.is-cleared strong, .is-missed strong { font-size: clamp(2.2rem, 5vw, 3.6rem) }

.caption strong { font-size: clamp(1.15rem, 2vw, 1.5rem) }

@media (hover: none) { .prompt kbd { display: none } }

@media (width < 720px) {
  .prompt { inset: 3.6rem auto auto 0.75rem }
}
