/* The map is dark whatever the rest of the page is, so that each color has one meaning. */

:root { --map-unexplored: #0d1624; --map-ink: #eef3fa }

/* Each of these sets the color of a kind of thing, for the map and for its legend. */
.paint-unexplored { --paint: var(--map-unexplored) }
.paint-free { --paint: #2a3d59 }
.paint-blocked { --paint: #d5deeb }
.paint-locked { --paint: #b48cff }
.paint-no-door { --paint: #c81e4e }
.paint-swept { --paint: #ff5c7a }
.paint-sealed, .paint-furniture { --paint: #35d69b }
.paint-forgotten, .paint-too_long { --paint: #ffb224 }
.paint-face, .paint-blind_spot { --paint: #5fd4ff }
.paint-partition { --paint: #ff8a5c }
.paint-cut { --paint: #ff4d8d }
.paint-too_wide { --paint: var(--map-ink) }
.paint-no_widening { --paint: #ffd84d }
.paint-way_round { --paint: #ff9f5c }
.paint-small_side { --paint: #d3b3ff }
.paint-marked, .paint-overruled, .is-overruled, .correction { --paint: #c8f542 }
.paint-door { --paint: var(--map-unexplored) }
.band { --paint: oklch(calc(0.34 + var(--band) * 0.058) 0.11 calc(285 - var(--band) * 19)) }

.map-frame { position: relative; flex: 1; min-height: 0; container-type: size }
.map { display: block; width: min(100cqw, 100cqh * var(--aspect)); margin: auto; user-select: none }
.map text { dominant-baseline: central; text-anchor: middle; pointer-events: none }

.cells { shape-rendering: crispEdges }
.cells path { fill: var(--paint) }
.cells.dim { opacity: 0.28 }
.cells .furnishing { fill: var(--map-unexplored); opacity: 0.5 }

.guides, .box, .passage, .wall-face, .frontier { fill: none }
.guides path, .box, .passage, .wall-face, .frontier { vector-effect: non-scaling-stroke }
.guides { stroke: #ffb224; stroke-opacity: 0.45 }
.box { stroke: var(--paint); stroke-dasharray: 4 3 }
.passage { stroke: var(--paint); stroke-width: 2; stroke-dasharray: 4 4 }
.passage.paint-cut { stroke-width: 4; stroke-dasharray: none }

.correction { fill: var(--paint); pointer-events: none }
.correction > * { vector-effect: non-scaling-stroke }
.correction path { fill-opacity: 0.15; stroke: var(--paint); stroke-width: 2.5 }
.correction circle { stroke: var(--map-unexplored); stroke-width: 1.5 }
.correction.is-join path { stroke-dasharray: 6 5 }
.cells .paint-marked { opacity: 0.75 }

.walls { fill: none; stroke: var(--map-ink); stroke-miterlimit: 2 }
.wall-face { stroke: var(--map-ink) }
.frontier { stroke: var(--map-ink); stroke-width: 1.5; stroke-dasharray: 3 4 }
.room { fill-rule: evenodd }

.room-label {
  fill: white;
  stroke: #0d1624cc;
  stroke-width: 3;
  stroke-linejoin: round;
  paint-order: stroke;
}
.room-label .name { font-size: 17px; font-weight: 650 }
.room-label .area { font-size: 14px }

.tag { fill: var(--map-ink); font-size: 16px; font-weight: 600 }
.tag rect { fill: var(--map-unexplored); fill-opacity: 0.85 }
.tag.no-door rect, .tag.is-cut rect { fill: #c81e4e; fill-opacity: 1 }
.tag.is-overruled { fill: var(--map-unexplored) }
.tag.is-overruled rect { fill: var(--paint) }

.robot { fill: white; stroke: var(--map-unexplored); stroke-width: 0.12 }
.robot .turret { fill: #1f7a8c; stroke: none }

.map.painting { cursor: crosshair; touch-action: none }
.extent, .brush { fill: none; vector-effect: non-scaling-stroke; pointer-events: none }
.extent { stroke: none }
.painting .extent { stroke: #33496b; stroke-dasharray: 2 4 }
.brush { stroke: #ffb224; stroke-width: 1.5 }

.cells .highlight { fill: white; opacity: 0.16 }
.route {
  fill: none;
  stroke: white;
  stroke-opacity: 0.3;
  stroke-linecap: round;
  stroke-linejoin: round;
}
.driving { transition: translate 80ms linear }
.stuck .robot { fill: #ff5c7a; opacity: 0.85 }
.spotlight {
  fill: none;
  stroke: #ffd84d;
  stroke-width: 2.5;
  vector-effect: non-scaling-stroke;
  transform-box: fill-box;
  transform-origin: center;
}

@media (prefers-reduced-motion: no-preference) {
  .spotlight { animation: close-in 0.45s ease-out }
}

@keyframes close-in { from { scale: 4; opacity: 0 } }

@container (max-width: 520px) {
  .room-label text { scale: 1.45 }
  .tag > * { scale: 1.45 }
}
