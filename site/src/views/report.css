.report { width: 56rem; print-color-adjust: exact }
header { display: flex; flex-wrap: wrap; align-items: center; gap: 0.5rem }
h2 { flex: 1 1 14rem; margin: 0; font-family: var(--font-heading); font-size: 1.6rem; outline: none }
h3 { margin: 0 0 0.5rem }
ul { margin: 0.5rem 0 0 }

.plan-figure, .section-figure { position: relative; overflow: clip; border: 1px solid var(--border); border-radius: var(--radius) }
.plan-figure { container-type: size; aspect-ratio: 3 / 2; background: var(--ground); pointer-events: none }
.section-figure { height: 14rem }
.plan-warning { display: block; break-inside: avoid; break-after: avoid }
.entry { margin-top: 1.75rem; break-inside: avoid }

@media print { button { display: none } }
