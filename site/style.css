@import "stet/look";

@palette { color: #6d6be8 }

:root {
  --night: #0c1033;
  --panel: #171b48;
  --edge: #2c3170;
  --quiet: #a9aedc;
  --lime: #c6f24e;

  /* These match src/draw/colors.stet. */
  --speed: #ffb547;
  --bend: #ff5c93;
  --height: #4fe0e8;
  --lost: #4b4f7c;
  --ghost: #cfd6ff;
  --chalk: #f6f3ff;
}

body { background: var(--night) }

.game {
  display: grid;
  grid-template: "stage" 1fr "timeline" auto / minmax(0, 1fr);
  height: 100dvh;
  background: var(--night);
  color: var(--chalk);
}
