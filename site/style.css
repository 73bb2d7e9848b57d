@import "stet/look";

@palette { color: #f4b942; gray: cool }

:root {
  --font-sans: Georgia, "Times New Roman", serif;
  --font-heading: var(--font-sans);
  --font-size: 16px;
  --night: #0b0a18;
  --parchment: #fbeecb;
  --faded: #b3aac4;
  --leading: #37335a;
  --river: #35c9f0;
  --railway: #ffb733;
  background: var(--night);
}

main {
  --lowest-map: 11rem;
  display: grid;
  grid-template: auto minmax(var(--lowest-map), 1fr) auto / minmax(0, 1fr);
  min-height: 100dvh;
  color: var(--parchment);
  background: radial-gradient(ellipse at 50% 42%, #4a4177, #1d1d42 48%, var(--night));
}

main > header {
  display: flex;
  flex-wrap: wrap;
  align-items: center;
  gap: 0 0.5rem;
  padding: 0.7rem 1.25rem 0;
}

h1 {
  margin: 0 auto 0 0;
  font-size: 1.7rem;
  letter-spacing: 0;
}

h1 em {
  font-weight: normal;
  color: #f4b942;
}

.map-number {
  margin: 0 0.5rem 0 0;
  color: var(--faded);
}

.stage {
  position: relative;
}

/* The top edge fades, so that a flap or a leaf that leaves the canvas isn't cut off sharply. */
canvas {
  position: absolute;
  width: 100%;
  height: 100%;
  mask-image: linear-gradient(transparent, black 1rem);
  cursor: grab;
  touch-action: pinch-zoom;
  user-select: none;
}

canvas.dragging {
  cursor: grabbing;
}

canvas.drawing {
  cursor: crosshair;
}

main > footer {
  display: grid;
  grid-template-columns: 1fr minmax(0, 30rem) 1fr;
  align-items: center;
  gap: 0.6rem 1.5rem;
  padding: 0.7rem 1.25rem 1rem;
  border-top: 1px solid var(--leading);
  background: var(--night);
}

/* The tools fit in the caption's height, so that the map doesn't jump as Draw comes on. */
.caption {
  grid-column: 1 / -1;
  display: flex;
  justify-content: center;
  align-items: center;
  gap: 1rem;
  min-height: 1.875rem;
}

.tools {
  display: flex;
  align-items: center;
  gap: 0.35rem;
  white-space: nowrap;
}

.tools button {
  min-height: 0;
  height: 1.875rem;
}

.pitch {
  width: 2.75rem;
  color: #f4b942;
  font-size: 1.25rem;
  line-height: 1;
}

footer [role="status"] {
  margin: 0;
  font-size: 1.5rem;
  font-style: italic;
  line-height: 1.25;
  text-align: center;
}

.transport {
  display: grid;
  grid-template-columns: 7.5rem max-content max-content;
  justify-content: start;
  align-items: center;
  gap: 0.15rem 1rem;
}

.transport button {
  grid-row: span 3;
  height: 3.5rem;
  font-size: 1.25rem;
}

/* The voices' switches stand in a column of their own, in the colors of their beads. */
.transport .voice-river { grid-area: 1 / 3 }
.transport .voice-railway { grid-area: 2 / 3 }

.transport .voice-river input:checked { background-color: var(--river) }
.transport .voice-railway input:checked { background-color: var(--railway) }

.beaded::before {
  content: "";
  display: inline-block;
  width: 0.65rem;
  height: 0.65rem;
  margin-right: 0.4rem;
  background: currentColor;
}

.voice-river .beaded::before {
  rotate: 45deg;
}

.volume {
  grid-column: span 2;
  display: flex;
  align-items: center;
  gap: 0.5rem;
}

.volume input {
  width: 6.5rem;
}

.transport label {
  margin: 0;
  white-space: nowrap;
}

.folds {
  display: grid;
  gap: 0.35rem;
  justify-self: end;
}

.folds div {
  display: flex;
  gap: inherit;
}

.folds button {
  flex: auto;
  white-space: nowrap;
}

h2:focus {
  outline: none;
}

.legend {
  display: flex;
  flex-wrap: wrap;
  gap: 0.25rem 1.25rem;
  padding: 0;
  list-style: none;
}

figure {
  display: grid;
  grid-template-columns: minmax(0, 1fr) 4.2rem;
  align-items: center;
  gap: 0.75rem;
  margin: 0;
}

figure svg {
  width: 100%;
  border: 1px solid var(--leading);
  border-radius: 4px;
  background: #15142b;
}

figcaption {
  display: grid;
  margin: 0;
  color: var(--faded);
  font-size: 0.95rem;
  white-space: nowrap;
}

.voice-road { color: #ff5c72 }
.voice-river { color: var(--river) }
.voice-railway { color: var(--railway) }

figure polyline {
  fill: none;
  stroke: currentColor;
  opacity: 0.45;
}

figure circle {
  fill: currentColor;
}

figure .lit {
  fill: white;
  stroke: rgb(255 255 255 / 0.6);
  stroke-width: 4;
}

/*
 * The rules above are for a laptop, where the controls stand in one row under the map. A smaller
 * screen gets at most one other layout, and then each saving that its width calls for.
 *
 * Sizes are in rem, of 16 pixels. A screen is low if it's at most 30 high, as a phone on its side
 * is, and otherwise it's tall. Each query below is one row of this table.
 *
 *                    Width of a low screen   Width of a tall screen
 *   Layouts
 *     Stacked        under 35                up to 56
 *     On its side    35 and over             none
 *   Savings
 *     Narrow Play    up to 68                up to 27, and over 56 up to 68
 *     No icons       up to 46                up to 22
 *     Thin margins   up to 40                up to 22
 *     Thin header    any, up to 22 high      none
 */

/* Stacked: there's no room for one row, so the controls and the inset stand in a column. */
@media (height <= 30rem) and (width < 35rem), (height > 30rem) and (width <= 56rem) {
  h1 {
    width: 100%;
  }

  .map-number {
    margin-right: auto;
  }

  main > footer {
    grid-template-columns: minmax(0, 30rem);
    justify-content: center;
  }

  /* There's room for two lines, so that the map doesn't jump as the caption changes. */
  .caption {
    min-height: 2.875rem;
  }

  /* The tools take the caption's place, and leave it to a screen reader. */
  .caption:has(.tools) p {
    position: absolute;
    clip-path: inset(50%);
  }

  .tools button {
    height: 2.25rem;
  }

  footer [role="status"] {
    font-size: 1.15rem;
    text-wrap: balance;
  }

  .transport {
    justify-content: center;
  }

  .folds {
    justify-self: stretch;
  }

  /* On an upright phone, the map shrinks further before the page has to scroll. */
  @media (height > 30rem) and (width <= 27rem) {
    main {
      --lowest-map: 6rem;
    }
  }
}

/* On its side: the controls keep their row, the map may be lower, and the inset has no picture. */
@media (height <= 30rem) and (width >= 35rem) {
  main {
    --lowest-map: 6rem;
  }

  h1 {
    font-size: 1.25rem;
  }

  main > footer {
    gap: 0.3rem 0.5rem;
    padding: 0.3rem 0.75rem 0.5rem;
  }

  footer [role="status"] {
    font-size: 1.1rem;
  }

  figure {
    grid-template-columns: auto;
    justify-content: center;
  }

  figure svg {
    display: none;
  }

  /* On the shortest phones, the tools take the caption's place here too. */
  @media (width <= 40rem) {
    .caption:has(.tools) p {
      position: absolute;
      clip-path: inset(50%);
    }
  }
}

/* Narrow Play: where their row is short of room, Play gives some of its width to the switches. */
@media (height <= 30rem) and (width <= 68rem),
  (height > 30rem) and (width <= 27rem),
  (height > 30rem) and (56rem < width <= 68rem) {
  .transport {
    grid-template-columns: 4rem max-content max-content;
    column-gap: 0.75rem;
  }

  .transport button {
    flex-direction: column;
    gap: 0.15rem;
    padding: 0;
    font-size: 1rem;
  }

  .transport label {
    column-gap: 0.35rem;
    font-size: 0.9rem;
  }
}

/* No icons: Unfold, Open flat and Gust keep just their words. */
@media (height <= 30rem) and (width <= 46rem), (height > 30rem) and (width <= 22rem) {
  .folds button {
    padding-inline: 0.5rem;
  }

  .folds div:last-child svg {
    display: none;
  }
}

/* Thin margins: the smallest phones give these up, to keep the whole page in view. */
@media (height <= 30rem) and (width <= 40rem), (height > 30rem) and (width <= 22rem) {
  main > header,
  main > footer {
    column-gap: 0.25rem;
    padding-inline: 0.5rem;
  }

  main > header button,
  .tools button {
    padding-inline: 0.4rem;
  }

  .transport {
    column-gap: 0.5rem;
  }

  .transport label,
  .folds button,
  figcaption {
    font-size: 0.85rem;
  }
}

/* Thin header: on the lowest screens, the room above the title goes to the map. */
@media (height <= 22rem) {
  main > header {
    padding-top: 0.15rem;
  }
}
