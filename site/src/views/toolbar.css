.toolbar { display: flex; align-items: center; gap: 2px; padding: 0.25rem 0.5rem; overflow-x: auto; border-bottom: 1px solid var(--border) }
.lead { padding: 0 0.5rem; font-weight: 600 }

.tool {
  flex: 1 0 auto;
  flex-direction: column;
  gap: 0.1rem;
  max-width: 5.5rem;
  height: auto;
  padding: 0.3rem 0.35rem;
  font-size: 0.72rem;
  line-height: 1.2;
}

.tool :global(svg) { width: 1.15rem; height: 1.15rem }
.tool[aria-pressed="true"] { background: var(--primary); color: var(--primary-foreground) }

.tool-help { padding: 0.9rem 1rem }
h2 { margin: 0; font-size: 1.25rem }
p { margin: 0 }
