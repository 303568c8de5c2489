.top-bar {
  grid-area: top;
  display: flex;
  flex-wrap: wrap;
  align-items: center;
  gap: 0.5rem 0.75rem;
  padding: 0.5rem 1rem;
  border-bottom: 1px solid var(--border);
}

hgroup { display: flex; flex: 1; align-items: baseline; gap: 0.75rem; min-width: 0; margin: 0 }
h1 { margin: 0; font-size: 1.15rem; white-space: nowrap }
h1 :global(svg) { display: inline; margin-right: 0.45rem; color: var(--primary-text); vertical-align: -0.15em }
hgroup p { margin: 0; overflow: hidden; color: var(--muted-foreground); text-overflow: ellipsis; white-space: nowrap }
.group { display: flex }
