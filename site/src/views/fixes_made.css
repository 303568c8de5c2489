h2 { margin: 0; padding: 0.5rem 1rem; font-size: 1rem }
ul { margin: 0; padding: 0; list-style: none }
li { display: grid; grid-template-columns: minmax(0, 1fr) auto; gap: 0 0.75rem; margin: 0; padding: 0.55rem 1rem; border-top: 1px solid var(--border) }
.size { color: var(--remedy); font-weight: 700 }
p { grid-column: 1 / -1; margin: 0; color: var(--muted-foreground); font-size: 0.82rem }
