.outline, .grip, .screen, .branches { vector-effect: non-scaling-stroke }
.outline { stroke-linejoin: round }
.shadow { fill: #10261c; opacity: 0.14; pointer-events: none }
.grip { fill: none; stroke: transparent; stroke-width: 12px }

.house .roof { fill: var(--old-house) }
.house .slope { fill: #000; opacity: 0.06 }
.house .outline { fill: none; stroke: var(--old-wall); stroke-width: 1.5px }
.house.new .roof { fill: var(--new-house) }
.house.new .outline { stroke: var(--new-wall); stroke-width: 2px }

.window .outline { fill: var(--glass); stroke: var(--glass-edge); stroke-width: 1px }
.obscured { stroke: var(--obscured); stroke-dasharray: 16 10 }
.escape { fill: none; stroke: var(--glass-edge); pointer-events: none }
.escape rect { stroke-dasharray: 3 2; vector-effect: non-scaling-stroke }
.escape path { stroke-width: 2px; stroke-linecap: round; stroke-linejoin: round; vector-effect: non-scaling-stroke }
.former { fill: none; stroke: var(--glass-edge); stroke-dasharray: 2 2; pointer-events: none }
.balcony .outline { fill: var(--deck); stroke: var(--new-wall); stroke-width: 1px }
.patio .outline { fill: var(--patio); stroke: var(--patio-edge); stroke-width: 1.25px }

.fence { fill: none; stroke: var(--fence); stroke-width: 2px }
.posts { fill: none; stroke: var(--fence); stroke-width: 20; stroke-dasharray: 0 190; stroke-linecap: square }
.screen { fill: none; stroke: var(--remedy); stroke-width: 5px; stroke-linecap: round }

.crown { fill: var(--leaves); stroke: var(--leaves-edge); stroke-width: 1px; fill-opacity: 0.9; transition: fill-opacity 0.4s }
.evergreen .crown { fill: var(--needles) }
.bare .crown { fill-opacity: 0.04; stroke: var(--bark); stroke-dasharray: 2 4 }
.branches { fill: none; stroke: var(--bark); stroke-width: 1.25px; stroke-linecap: round; opacity: 0.25 }
.bare .branches { opacity: 1 }
.trunk { fill: var(--bark) }

.grid-line { fill: none; stroke: var(--grid); stroke-width: 3 }
.joint { fill: none; stroke: #0002; stroke-width: 4 }
