@import "stet/look";

@palette { color: #f4b942 }

:root {
  --font-sans: Georgia, "Times New Roman", serif;
  --font-heading: var(--font-sans);
}

main {
  display: grid;
  grid-template: auto minmax(18rem, 1fr) auto / minmax(0, 1fr);
  min-height: 100dvh;
  color: #fbeecb;
  background: radial-gradient(ellipse at 50% 42%, #2b2c5c, #14142e 55%, #0a0917);
}

.stage {
  position: relative;
}

canvas {
  position: absolute;
  width: 100%;
  height: 100%;
}
