.sights { fill: none; stroke: var(--sight); stroke-linecap: round; pointer-events: none }
.sights.closed { stroke: var(--remedy) }
.fan { stroke-width: 16; opacity: 0.08 }
.current .fan { opacity: 0.24 }
.spots { stroke-width: 18 }
.worst { stroke-width: 1px; vector-effect: non-scaling-stroke }
.current .worst { stroke-width: 2.5px }
.behind-leaves { stroke-dasharray: 2 5 }

.sight-badge { cursor: pointer }
.sight-badge circle { fill: var(--background); stroke: var(--sight); stroke-width: 1.5px }
.sight-badge text { fill: var(--sight); font-size: 11px; font-weight: 700; text-anchor: middle }
.sight-badge.current circle { fill: var(--sight) }
.sight-badge.current text { fill: var(--background) }
