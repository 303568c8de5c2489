.leader { stroke: var(--remedy) }
.screen-mark rect { fill: var(--background); stroke: var(--remedy) }
.screen-mark text { fill: var(--remedy); font-size: 11px; font-weight: 700; text-anchor: middle }
