@import "stet/look";
@import "./map.css";

@palette { color: #1f7a8c; gray: cool }

:root { --font-size: 14px; --radius: 8px }

/* The frame */

.app { display: grid; grid-template: auto auto minmax(0, 1fr) / minmax(0, 1fr); height: 100dvh }

.top { display: flex; flex-wrap: wrap; align-items: center; gap: 0.4rem; padding: 0.55rem 1rem }
.top h1 { display: flex; align-items: center; gap: 0.5rem; margin: 0 auto 0 0; font-size: 1.1rem }
.top h1 svg { color: var(--primary-text) }

main { display: grid; grid-template: minmax(0, 1fr) / 17.5rem minmax(0, 1fr) 21rem }

.side { display: flex; flex-direction: column; gap: 1rem; margin: 0; padding: 1rem; overflow-y: auto }
.side > * { flex: none }
.side h2 { margin: 0; font-size: 1rem }
.side p { margin: 0 }

.bench { display: flex; flex-direction: column; min-width: 0; background: var(--map-unexplored) }

/* The stages */

.stages { display: grid; grid-template-columns: repeat(6, 1fr); gap: 0; border-block: 1px solid var(--border) }

.stages [role="tab"] {
  display: grid;
  grid-template-columns: auto 1fr;
  gap: 0 0.6rem;
  align-items: center;
  height: auto;
  margin: 0;
  padding: 0.5rem 1rem;
  border-radius: 0;
  line-height: 1.3;
  text-align: start;
}

.stages [role="tab"] + [role="tab"] { border-inline-start: 1px solid var(--border) }
.stages [aria-selected="true"] { background: color-mix(in srgb, var(--primary) 10%, transparent) }
.stages strong { color: var(--foreground) }
.stages small { color: var(--muted-foreground); font-weight: 400; white-space: nowrap }

.stage-number {
  display: grid;
  grid-row: span 2;
  place-items: center;
  width: 1.6rem;
  height: 1.6rem;
  border-radius: 50%;
  background: var(--muted);
  font-size: 0.8rem;
}

[aria-selected="true"] .stage-number { background: var(--primary); color: var(--primary-foreground) }
