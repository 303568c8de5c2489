.section-drawing { position: relative; height: 100%; container-type: size; overflow: clip; background: var(--sky) }
.earth { fill: light-dark(#e4dccd, #2f2b25); stroke: var(--bark); stroke-width: 4 }

.sight-line { color: var(--sight) }
.sight-line.closed { color: var(--remedy) }
.sight-line path { stroke: currentColor; stroke-width: 2.5px; vector-effect: non-scaling-stroke }
.sight-line .rest { stroke-width: 1.25px; stroke-dasharray: 3 5 }
.sight-line circle { fill: currentColor; stroke: var(--sky); stroke-width: 3 }

text { fill: var(--ink); font-size: 11px; text-anchor: middle }
.height, .sill { font-weight: 600; paint-order: stroke; stroke: var(--sky); stroke-width: 3px; stroke-linejoin: round }
.sill { stroke: none }
.sill.start { text-anchor: end; translate: -14px 4px }
.sill.end { text-anchor: start; translate: 14px 4px }
.place { font-size: 12px; font-weight: 600 }
.place.start { text-anchor: end; translate: 2.5em }
.place.end { text-anchor: start; translate: -2.5em }
