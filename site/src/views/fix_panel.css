.fix-panel { display: grid; gap: 0.75rem; padding: 0.9rem 1rem }
h2 { margin: 0; font-size: 1.25rem }
h3 { margin: 0; font-size: 0.95rem; overflow-wrap: anywhere }
p, hgroup, ul { margin: 0 }
ul { display: grid; gap: 0.6rem; padding: 0; list-style: none }
ul:empty { display: none }

.offer {
  display: grid;
  grid-template-columns: minmax(0, 1fr) auto;
  gap: 0.25rem 0.75rem;
  align-items: baseline;
  margin: 0;
  padding: 0.7rem 0.85rem;
  border: 1px solid var(--border);
  border-radius: var(--radius);
  background: var(--card);
}

.offer.previewed { border-color: var(--remedy); box-shadow: 0 0 0 1px var(--remedy) }
.offer p, .offer .row { grid-column: 1 / -1; font-size: 0.87rem }
.offer .row { margin-top: 0.3rem; --gap: 0.4rem }
.figure { color: var(--remedy); font-size: 1.3rem; font-variant-numeric: tabular-nums; white-space: nowrap }
.detail, .setbacks, .checked { color: var(--muted-foreground) }
.bonus { color: var(--remedy); font-weight: 600 }
.caution { color: light-dark(#8a5a00, #eec36b) }

.setbacks { gap: 0.3rem; font-size: 0.87rem }
.setbacks li { margin: 0; padding-left: 0.7rem; border-left: 2px solid var(--border) }
.checked { display: flex; gap: 0.45rem; font-size: 0.8rem }
.checked :global(svg) { flex: none; margin-top: 0.15rem; color: var(--remedy) }
