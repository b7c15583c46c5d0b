@import "stet/look";

@palette { color: #f0a832; gray: warm }

:root {
  --font-heading: "Iowan Old Style", "Palatino Linotype", Palatino, Georgia, "Liberation Serif", serif;
  --bench: #1f1c19;
  --panel: #2a2622;
  --raised: #39342e;
  --chalk: #f3ecdd;
  --faded: #b3a997;
  --chosen: #f0a832;
  background: var(--bench);
}

body { background: var(--bench) }

/* The frame: paints on the left, the sheet in the middle and the rollers on the right. */

main {
  /* app.stet sets --mat-columns, --mat-rows and --mat-border, which count cells. */
  --mat-ratio: var(--mat-columns) / var(--mat-rows);

  /* The sheet is as large as it can be with all of it in the window. */
  --mat-width: max(34rem, (100dvh - 12.5rem) * var(--mat-ratio));
  display: grid;
  grid-template:
    "header header header" auto
    "paints table  rack" min-content
    "drying table  rack" min-content
    "tape   table  rack" auto
    "tape   ledger rack" 1fr
    / 14rem minmax(0, var(--mat-width)) 16.5rem;
  justify-content: center;
  align-items: start;
  gap: 0.75rem 1rem;
  padding: 0.75rem 1rem;
  background: var(--bench);
  color: var(--chalk);
}

main > header {
  grid-area: header;
  display: flex;
  flex-wrap: wrap;
  align-items: center;
  gap: 0.25rem 1rem;
}

h1 { margin: 0; font-size: 1.7rem; font-style: italic; font-weight: 600; letter-spacing: 0 }
main > header p { margin: 0.3rem 0 0; color: var(--faded) }

.toolbar { display: flex; flex-wrap: wrap; gap: 0.4rem; margin-inline-start: auto }
.controls { display: contents }
.controls :is(button, input) { scroll-margin-block: var(--clearance) }
.paints { grid-area: paints }
.drying { grid-area: drying }
.masking { grid-area: tape }
.printing { grid-area: rack; display: grid; grid-template-columns: minmax(0, 1fr); gap: 0.75rem }
.table { grid-area: table }

/* The mat is ruled every 20 cells. The overlay covers it all, and the sheet lies inside its border. */

#mat {
  /* It fits in the window, with room for a finger to scroll either above and below it or beside it. */
  --room-above: (100svh - 6rem) * var(--mat-ratio);
  --room-beside: min(100vw - 7rem, (100svh - 0.5rem) * var(--mat-ratio));
  width: 100%;
  max-width: max(var(--room-above), var(--room-beside));
  margin-inline: auto;
  position: relative;
  aspect-ratio: var(--mat-ratio);
  border-radius: 0.6rem;
  background:
    linear-gradient(rgb(255 255 255 / 0.13) 1px, transparent 1px) 0 0 / 100% calc(100% / (var(--mat-rows) / 20)),
    linear-gradient(90deg, rgb(255 255 255 / 0.13) 1px, transparent 1px) 0 0 / calc(100% / (var(--mat-columns) / 20)) 100%,
    #27584a;
  cursor: crosshair;
  touch-action: none;
  user-select: none;
}

#mat canvas { position: absolute; max-width: none }
#overlay { inset: 0; width: 100%; height: 100% }

#sheet, #tape {
  left: calc(100% * var(--mat-border) / var(--mat-columns));
  top: calc(100% * var(--mat-border) / var(--mat-rows));
  width: calc(100% * (var(--mat-columns) - 2 * var(--mat-border)) / var(--mat-columns));
  height: calc(100% * (var(--mat-rows) - 2 * var(--mat-border)) / var(--mat-rows));
}

#sheet { background: #faf6ec; box-shadow: 0 2px 8px rgb(0 0 0 / 0.45) }

/* The panels. */

.panel {
  display: grid;
  align-content: start;
  gap: 0.7rem;
  padding: 0.85rem;
  border-radius: 0.6rem;
  background: var(--panel);
}

.panel h2 { display: flex; align-items: center; gap: 0.5rem; margin: 0; font-size: 1.15rem }

.panel h3, .slider span {
  margin: 0 0 -0.4rem;
  color: var(--faded);
  font: 500 0.8rem var(--font-sans);
}

.step {
  display: grid;
  place-items: center;
  width: 1.4rem;
  height: 1.4rem;
  border-radius: 50%;
  background: var(--chosen);
  color: var(--bench);
  font: 700 0.8rem var(--font-sans);
}

.segmented { display: flex; width: 100% }
.segmented button { flex: 1 1 auto; padding-inline: 0.3rem }

.slider span { display: flex; justify-content: space-between; margin: 0 }

.swatches { display: grid; grid-template-columns: repeat(5, 1fr); gap: 0.5rem }

.swatch {
  aspect-ratio: 1;
  min-height: 0;
  border-radius: 50% 46% 52% 48%;
  background-image: radial-gradient(ellipse 22% 14% at 33% 27%, rgb(255 255 255 / 0.6), transparent);
  box-shadow: 0 0 0 1px rgb(255 255 255 / 0.22);
}

.swatch[aria-pressed="true"] { box-shadow: 0 0 0 2px var(--panel), 0 0 0 4px var(--chalk) }

.marks { display: grid; grid-template-columns: repeat(3, 1fr); gap: 0.4rem }
.rollers { display: grid; grid-template-columns: 1fr 1fr; gap: 0.4rem }

.mark, .roller {
  display: grid;
  place-items: center;
  padding: 0.45rem;
  border-radius: 0.45rem;
  background: var(--raised);
  text-align: center;
}

:is(.mark, .roller):hover { filter: brightness(1.15) }
:is(.mark, .roller)[aria-pressed="true"] { box-shadow: inset 0 0 0 2px var(--chosen) }

.brush { grid-column: 1 / -1; display: flex; justify-content: center; gap: 0.5rem; min-height: 2.6rem }
.marks svg:not(.brush *) { width: 2.5rem; height: 2.5rem }
.mark .body { fill: var(--chalk) }
.mark .trimmings { fill: var(--chosen) }
.mark .gouges { fill: none; stroke: var(--raised); stroke-linecap: round }
.roller small { color: var(--faded); font-size: 0.75rem }

.tape-tools { display: grid; grid-template-columns: 1fr 1fr; gap: 0.4rem }
.tape-tools .mark { display: flex; justify-content: center; gap: 0.5rem; min-height: 2.6rem }
.areas, .folds { display: flex; flex-wrap: wrap; gap: 0.4rem }
:is(.areas, .folds) button { flex: 1 1 auto; padding-inline: 0.4rem }

/* A larger drum is drawn larger, but not to scale, or the smallest would be too small to read. */
.shelf { display: grid; place-items: center; width: 100%; margin-bottom: 0.3rem }
.rack canvas { background: #e8e3d6 }
.shelf canvas { height: auto; border-radius: 2px }
.roller { grid-template-rows: 1fr auto auto; gap: 0; line-height: 1.25 }

.unwrapped { display: grid; gap: 0.4rem; margin: 0 }
.drum { position: relative; overflow: hidden; border-radius: 0.3rem }
.drum canvas { display: block; width: 100%; aspect-ratio: 6 / 5; height: auto }

/* This marks the line of the drum that's against the paper. */
.nip { position: absolute; inset-block: 0; border-left: 2px dashed #b5482b }

.unwrapped figcaption { display: flex; align-items: center; justify-content: space-between; color: var(--chalk) }
.unwrapped small { display: block; color: var(--faded); font-variant-numeric: tabular-nums }

.hint { display: flex; justify-content: space-between; gap: 1rem; margin: 0.6rem 0.2rem 0; font-size: 1rem }
.hint output { color: var(--chosen); font-variant-numeric: tabular-nums; white-space: nowrap }

/* Notices come after the mat, so that they neither cover the paper nor move it under the hand. */

.notices .alert { display: flex; flex-wrap: wrap; align-items: center; gap: 0.4rem; margin-top: 0.5rem; padding: 0.4rem 0.75rem }
.notices p { flex: 1 1 14rem; margin: 0 }

/* The ledger. */

.ledger { grid-area: ledger; gap: 0.5rem }
.wet { --part: #5db2f0 }
.dry { --part: #cbbfa8 }
.carried { --part: #f0a832 }
.taped { --part: #6fd0b4 }
.wiped { --part: #d9714e }

.bar { display: flex; height: 0.5rem; overflow: hidden; border-radius: 1rem; background: var(--raised) }
.bar span { flex-basis: 0; background: var(--part) }

.ledger dl { display: grid; grid-template-columns: repeat(auto-fit, minmax(6.2rem, 1fr)); gap: 0.4rem 0.5rem; margin: 0 }
.ledger dt { color: var(--faded); font-size: 0.8rem; font-weight: 400 }
.ledger dd { margin: 0; font-variant-numeric: tabular-nums }
.ledger .total dd { font-weight: 700 }

.ledger div:not(.total) > dt::before {
  content: "";
  display: inline-block;
  width: 0.55rem;
  height: 0.55rem;
  margin-right: 0.35rem;
  border-radius: 50%;
  background: var(--part);
}

.help { width: min(34rem, 100% - 2rem) }
.help .shortcuts { display: block; columns: 13rem; column-gap: 2rem; margin-bottom: 1rem }

/* In a narrower window, the sheet comes first and the panels go under it. */

@media (width < 66rem) {
  main {
    grid-template:
      "header header"
      "table  table"
      "paints rack"
      "drying rack"
      "tape   rack"
      "ledger ledger"
      / 1fr 1fr;
  }

  .table { justify-self: center; width: min(100%, max(30rem, 62dvh * var(--mat-ratio))) }
  .swatches { grid-template-columns: repeat(10, 1fr); gap: 0.35rem }
  .marks { grid-template-columns: repeat(6, 1fr) }
  .mark { padding-inline: 0 }
  .rollers { grid-template-columns: repeat(4, 1fr) }
  .roller { padding-inline: 0.2rem }
  .roller small { font-size: 0.68rem }
  .rack { container-type: inline-size }
  @container (width >= 19.5rem) { .roller small { white-space: nowrap } }
}

@media (width < 66rem), (height < 47rem) {
  .unwrapped { grid-template-columns: 4fr 3fr; gap: 0.6rem }
  .unwrapped figcaption { flex-direction: column; align-items: start; justify-content: center; gap: 0.3rem }
}

/* A phone on its side has no room under the sheet, so notices go beside it. */

@media (40rem <= width < 66rem) and (height < 34rem) {
  .table { display: grid; grid-template-columns: min(30rem, 70%) 1fr; align-items: start; column-gap: 0.75rem; width: 100% }
  .notices { grid-area: 1 / 2 / 3 }
  .notices .alert:first-child { margin-top: 0 }
}

@media (width < 40rem) {
  main { grid-template: "header" "table" "paints" "rack" "drying" "tape" "ledger" / minmax(0, 1fr); padding-inline: 0.5rem }
  main > header > p { display: none }
  h1 { font-size: 1.35rem }
  .toolbar { gap: 0.1rem }
  .toolbar .words { position: absolute; width: 1px; overflow: hidden; clip-path: inset(50%); white-space: nowrap }
  .toolbar button { padding-inline: 0.5rem }
  .hint { min-height: 2lh; font-size: 0.875rem }
  .table { width: 100%; padding-block: 0.25rem }

  /* The sheet stays in view while the panels scroll under it, if views/table.stet finds room. */
  .pinned { position: sticky; top: 0; z-index: 1; background: var(--bench) }
  .pinned + .controls :is(button, input) { scroll-margin-top: calc(var(--table-height) + var(--clearance)) }
}
