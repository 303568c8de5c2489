h2 { margin: 0; font-size: 1.25rem }
p { margin: 0.15rem 0 0; color: var(--muted-foreground) }
.summary { padding: 0.9rem 1rem 0.7rem }

.all-clear { padding: 1.5rem 1.5rem 1rem; text-align: center }
.all-clear :global(svg) { width: 3rem; height: 3rem; margin: 0 auto 0.75rem; color: var(--remedy); stroke-width: 1.5 }

.findings { margin: 0; padding: 0; list-style: none }

.finding {
  display: grid;
  grid-template-columns: auto minmax(0, 1fr) auto;
  gap: 0.3rem 0.65rem;
  align-items: start;
  width: 100%;
  padding: 0.65rem 1rem;
  border-top: 1px solid var(--border);
  border-radius: 0;
  outline-offset: -2px;
  text-align: start;
}

.finding:hover { background: var(--muted) }
.finding[aria-current="true"] { background: color-mix(in srgb, var(--sight) 9%, transparent); box-shadow: inset 3px 0 var(--sight) }

.rank {
  width: 1.35rem;
  border: 1.5px solid var(--sight);
  border-radius: 1rem;
  color: var(--sight);
  font-size: 0.75rem;
  font-weight: 700;
  line-height: calc(1.35rem - 3px);
  text-align: center;
}

[aria-current="true"] .rank { background: var(--sight); color: var(--background) }
.places { display: grid; line-height: 1.35; overflow-wrap: anywhere }
.distance { font-variant-numeric: tabular-nums; font-weight: 600 }
.shares { display: flex; grid-column: 2 / -1; gap: 1rem; font-size: 0.78rem }
.share { display: inline-flex; align-items: center; gap: 0.3rem; color: var(--sight); font-weight: 600 }
.share.hidden { color: var(--remedy) }
.share.other-season { color: var(--muted-foreground); font-weight: 400 }

.fix-all { position: sticky; bottom: 0; display: grid; padding: 0.75rem 1rem; border-top: 1px solid var(--border); background: var(--background) }
