@import "stet/look";

@palette { color: #6d6be8 }

:root {
  --night: #0c1033;
  --panel: #171b48;
  --edge: #2c3170;
  --quiet: #a9aedc;
  --lime: #c6f24e;

  /* These match src/draw/colors.stet. */
  --speed: #ffb547;
  --bend: #ff5c93;
  --height: #4fe0e8;
  --lost: #4b4f7c;
  --ghost: #cfd6ff;
  --chalk: #f6f3ff;
}

body { background: var(--night) }

.game {
  display: grid;
  grid-template: "stage panel" minmax(0, 1fr) "timeline panel" auto / minmax(0, 1fr) clamp(18rem, 27vw, 23rem);
  height: 100dvh;
  background: var(--night);
  color: var(--chalk);
}

/* On a phone or a tablet the panel goes underneath, and the page scrolls. */
@media (width < 960px) {
  .game { grid-template: "stage" max(17rem, min(56svh, 125vw)) "timeline" auto "panel" 1fr / minmax(0, 1fr); height: auto; min-height: 100dvh }
}

h2 { margin: 0; color: var(--quiet); font-size: 0.75rem; font-weight: 700; letter-spacing: 0.08em; text-transform: uppercase }
