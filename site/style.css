@import "stet/look";
@import "./map.css";

@palette { color: #1f7a8c; gray: cool }

:root { --font-size: 14px; --radius: 8px }

/* The frame */

.app { display: grid; grid-template: auto auto minmax(0, 1fr) / minmax(0, 1fr); height: 100dvh }

.top { display: flex; flex-wrap: wrap; align-items: center; gap: 0.4rem; padding: 0.55rem 1rem }
.top h1 { display: flex; align-items: center; gap: 0.5rem; margin: 0 auto 0 0; font-size: 1.1rem }
.top h1 svg { color: var(--primary-text) }

main { display: grid; grid-template: minmax(0, 1fr) / 17.5rem minmax(0, 1fr) 21rem }

.side {
  display: flex;
  flex-direction: column;
  gap: 1rem;
  margin: 0;
  padding: 1rem;
  overflow-y: auto;
}
.side > * { flex: none }
.side h2 { margin: 0; font-size: 1rem }
.side p { margin: 0 }

.bench { display: flex; flex-direction: column; min-width: 0; background: var(--map-unexplored) }

/* The stages */

.stages {
  display: grid;
  grid-template-columns: repeat(6, 1fr);
  gap: 0;
  border-block: 1px solid var(--border);
}

.stages [role="tab"] {
  display: grid;
  grid-template-columns: auto 1fr;
  gap: 0 0.6rem;
  align-items: center;
  height: auto;
  margin: 0;
  padding: 0.5rem 1rem;
  border-radius: 0;
  line-height: 1.3;
  text-align: start;
}

.stages [role="tab"] + [role="tab"] { border-inline-start: 1px solid var(--border) }
.stages [aria-selected="true"] { background: color-mix(in srgb, var(--primary) 10%, transparent) }
.stages strong { color: var(--foreground) }
.stages small { color: var(--muted-foreground); font-weight: 400; white-space: nowrap }

.stage-number {
  display: grid;
  grid-row: span 2;
  place-items: center;
  width: 1.6rem;
  height: 1.6rem;
  border-radius: 50%;
  background: var(--muted);
  font-size: 0.8rem;
}

[aria-selected="true"] .stage-number {
  background: var(--primary);
  color: var(--primary-foreground);
}

/* The stage's panel */

.side hgroup { display: grid; gap: 0.3rem }
.side hgroup p { font-size: 0.93rem }

.knob { display: grid; grid-template-columns: 1fr auto; gap: 0.1rem 0.5rem }
.knob output { color: var(--primary-text); font-weight: 600; font-variant-numeric: tabular-nums }
.knob input, .knob small { grid-column: span 2; width: 100%; margin: 0 }

.scale { display: grid; gap: 0.2rem; margin: 0 }
.ticks {
  display: flex;
  justify-content: space-between;
  color: var(--muted-foreground);
  font-size: 0.8rem;
}
.bands { display: flex; height: 0.7rem; border-radius: 4px; overflow: hidden }
.bands span { flex: 1; background: var(--paint) }

.angle-chart { width: 100%; border-radius: 6px; background: var(--map-unexplored) }
.angle-chart path { vector-effect: non-scaling-stroke; stroke-width: 1.5 }
.angle-chart .curve { fill: #5fd4ff33; stroke: #5fd4ff }
.angle-chart .chosen { stroke: #ffb224 }

.legend {
  display: grid;
  gap: 0.35rem;
  margin: 0;
  padding: 0.9rem 0 0;
  border-top: 1px solid var(--border);
}
.legend li {
  display: grid;
  grid-template-columns: auto 1fr auto;
  gap: 0.5rem;
  align-items: center;
  margin: 0;
}

.swatch {
  display: inline-block;
  flex: none;
  width: 0.85rem;
  height: 0.85rem;
  border-radius: 3px;
  background: var(--paint);
  box-shadow: inset 0 0 0 1px #7d8aa066;
}

.thumbnail {
  display: grid;
  justify-content: stretch;
  gap: 0.3rem;
  margin-top: auto;
  text-align: start;
}
.thumbnail svg {
  width: 100%;
  height: 11.5rem;
  padding: 0.3rem;
  border-radius: var(--radius);
  background: var(--map-unexplored);
}
.thumbnail small { color: var(--muted-foreground) }
.thumbnail:hover small { color: var(--primary-text) }

/* Round the map */

.toolbar, .trail {
  display: flex;
  flex-wrap: wrap;
  align-items: center;
  color: var(--map-ink);
  background: #131f32;
}
.toolbar { gap: 0.3rem 0.8rem; padding: 0.4rem 0.6rem }
.tools { display: flex; flex-wrap: wrap; gap: 0.1rem }
.tools button { padding-inline: 0.5rem }
.tools [aria-pressed="true"] { background: #33496b }
.brush-width, .cell-fields {
  display: flex;
  align-items: center;
  gap: 0.4rem;
  margin-inline-start: auto;
  font-size: 0.85rem;
}
.brush-width input { width: 4.5rem; min-height: 0; height: 1.2rem }
.cell-fields { min-width: 0 }
.cell-fields input { width: 3.6rem; min-width: 0; min-height: 0; height: 1.7rem; padding: 0 0.3rem }
.cell-fields button { flex: none }
.brush-width output { min-width: 3.2rem; font-variant-numeric: tabular-nums }

/* Its height is fixed, since a map that shifted as the pointer moved would be impossible to paint on. */
.trail {
  flex-wrap: nowrap;
  gap: 0.8rem;
  height: 2.8rem;
  padding: 0 0.9rem;
  overflow: hidden;
  font-size: 0.9rem;
  line-height: 1.25;
}
.trail:has(ol) > span { flex: none; min-width: 5.5rem; font-variant-numeric: tabular-nums }
.trail ol { margin: 0; padding: 0 }
.trail li { display: inline }
.trail li + li::before { content: " → "; color: #8ea2c0 }
.trail li:last-child { font-weight: 650 }

/* The dialog for pasting */

dialog.import { width: min(56rem, 100vw - 2rem); max-width: none }
.import-body { display: grid; grid-template: 19rem / minmax(0, 3fr) minmax(0, 2fr); gap: 0.8rem }
.import-body { --code-min-height: 19rem; --code-max-height: 19rem }
.preview { padding: 0.6rem; border-radius: var(--radius); background: var(--map-unexplored) }
.preview svg { width: 100%; height: 100% }

/* The results */

aside section { display: grid; grid-template-columns: minmax(0, 1fr); gap: 0.5rem }
aside h2 { display: flex; justify-content: space-between; align-items: baseline }
aside h2 small { font-size: 0.85rem; font-weight: 400 }
aside :is(th, td) { height: auto; padding: 0.25rem 0.5rem; white-space: normal }
.openings td:last-child { padding-inline: 0 }
.openings .between span { display: inline-block; overflow-wrap: anywhere }
/* It takes the padding between the cells too, so that "105 + 70" has room on one line. */
.openings .gaps { display: block; margin-inline-start: -1rem; font-size: 0.8rem }
.openings td:has(.gaps) { overflow: visible }

.row-button {
  display: flex;
  justify-content: flex-start;
  align-items: center;
  gap: 0.5rem;
  width: 100%;
  text-align: start;
}
.row-button:hover { color: var(--primary-text) }
.row-button svg {
  flex: none;
  opacity: 0.6;
  width: 0.8rem;
  height: 0.8rem;
  color: var(--muted-foreground);
}

.corrections ol { margin: 0; padding: 0 }
.corrections li {
  display: grid;
  grid-template-columns: minmax(0, 1fr) auto auto;
  gap: 0 0.3rem;
  align-items: center;
  margin: 0;
  padding: 0.25rem 0;
  border-top: 1px solid var(--border);
}
.corrections li small { grid-column: 1 / -1 }
.corrections .row-button { white-space: normal }

.findings, .corrections { outline: none }
.findings blockquote {
  margin: 0;
  padding: 0 0 0 0.7rem;
  color: var(--foreground);
  font-style: italic;
}
.findings blockquote small { display: block; font-style: normal }

.finding {
  display: grid;
  gap: 0.35rem;
  padding: 0.7rem;
  border: 1px solid #e0a02866;
  border-radius: var(--radius);
  background: #ffb2241a;
}
.finding h3 { margin: 0; text-wrap: wrap; font-size: 0.97rem; overflow-wrap: anywhere }
.finding p { font-size: 0.92rem; line-height: 1.4 }
.finding .row { --gap: 0.35rem }

.all-clear { display: flex; gap: 0.5rem; align-items: center }
.all-clear svg { flex: none; color: #1c9a68 }

/* On a narrower screen the page scrolls, with the map first. */

@media (max-width: 1100px) {
  .app { display: block; height: auto }
  main { grid-template: auto auto / minmax(0, 1fr) minmax(0, 1fr) }
  .bench { grid-area: 1 / 1 / 2 / -1; height: min(72dvh, 100vw + 8rem) }
  .thumbnail { margin-top: 0 }
  .stages [role="tab"] { grid-template-columns: 1fr; padding-inline: 0.6rem }
  .stage-number { display: none }
}

@media (max-width: 760px) {
  main { grid-template: none / minmax(0, 1fr) }
  .top h1 { width: 100% }
  .top .primary { margin-inline-end: auto }
  .roomy-only {
    position: absolute;
    width: 1px;
    height: 1px;
    overflow: hidden;
    clip-path: inset(50%);
  }
  .stages { grid-template-columns: repeat(3, minmax(0, 1fr)) }
  .stages [role="tab"]:nth-child(4) { border-inline-start: none }
  .stages small { font-size: 0.75rem }
  .trail { font-size: 0.8rem }
  .import-body {
    grid-template: 12rem 9rem / minmax(0, 1fr);
    --code-min-height: 12rem;
    --code-max-height: 12rem;
  }
}
