.cut-new { fill: var(--new-house); stroke: var(--new-wall); stroke-width: 10 }
.cut-old { fill: var(--old-house); stroke: var(--old-wall); stroke-width: 10 }
.cut-patio { fill: var(--patio-edge); stroke: var(--patio-edge); stroke-width: 6 }
.cut-deck { fill: var(--new-wall) }
.railing { fill: none; stroke: var(--new-wall); stroke-width: 3; opacity: 0.6 }
.cut-fence { stroke: var(--fence); stroke-width: 10 }
.cut-screen { stroke: var(--remedy); stroke-width: 14 }

.cut-tree ellipse { fill: var(--leaves); fill-opacity: 0.85; stroke: var(--leaves-edge); stroke-width: 3; transition: fill-opacity 0.4s }
.evergreen ellipse { fill: var(--needles) }
.bare ellipse { fill-opacity: 0; stroke: var(--bark); stroke-dasharray: 6 14 }
.trunk, .limbs { fill: none; stroke: var(--bark); stroke-width: 5; stroke-linecap: round }
.trunk { stroke-width: 14 }

.floor { stroke: var(--old-wall); stroke-width: 8 }
.glass { fill: var(--glass); stroke: var(--glass-edge); stroke-width: 3 }
.obscured { fill: var(--obscured); stroke: var(--glass-edge); stroke-width: 3 }

.person circle { fill: var(--ink) }
.person path { fill: none; stroke: var(--ink); stroke-width: 12; stroke-linecap: round; stroke-linejoin: round }
.person .torso { stroke-width: 26 }
.person .chair { stroke-width: 4; opacity: 0.6 }
