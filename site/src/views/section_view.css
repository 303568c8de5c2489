.section-view { display: grid; grid-template: auto minmax(0, 1fr) / minmax(0, 1fr); height: 100%; margin: 0; background: var(--sky) }
figcaption { display: flex; align-items: baseline; gap: 0.6rem; margin: 0; padding: 0.45rem 1rem; border-bottom: 1px solid var(--border); background: var(--background) }
h2 { margin: 0; color: var(--foreground); font-size: 0.9rem }
p { margin: 0; color: var(--muted-foreground) }
.nothing { grid-row: span 2; place-self: center; padding: 1rem; text-align: center }
