.note { display: grid; gap: 0.45rem; padding: 0.8rem 0.9rem; border-radius: 0.6rem; background: var(--night) }
h2 { color: var(--bend); font-size: 1.15rem; font-weight: 800; letter-spacing: 0; text-transform: none }
.cleared h2 { color: var(--lime) }

p { margin: 0; font-size: 0.9rem; line-height: 1.4 }
.summary { margin-top: -0.3rem; color: var(--quiet); font-size: 0.82rem }
.change { color: var(--height); font-weight: 700 }
.advice strong { color: var(--speed) }

ul { display: grid; gap: 0.1rem; margin: 0; padding: 0; list-style: none; font-size: 0.8rem }
li { display: grid; grid-template-columns: 3rem 1fr 4.2rem; align-items: center; margin: 0; color: var(--quiet) }
b { font-variant-numeric: tabular-nums; font-weight: 600; text-align: right }
.weakest { color: var(--speed); font-weight: 700 }

/* A bar grows from the middle: to the right for a gain, and to the left for a loss. */
.track { position: relative; height: 1rem; background: linear-gradient(var(--edge) 0 0) center / 1px 100% no-repeat }
i { position: absolute; inset: 0.2rem auto 0.2rem 50%; border-radius: 2px; background: var(--lime) }
.behind i { right: 50%; left: auto; background: #7d86c9 }
.weakest i { background: var(--speed) }
