.top-bar {
  grid-area: top;
  display: flex;
  flex-wrap: wrap;
  align-items: center;
  gap: 0.5rem 0.75rem;
  padding: 0.5rem 1rem;
  border-bottom: 1px solid var(--border);
}

hgroup { display: flex; flex: 1; align-items: baseline; gap: 0.75rem; min-width: 0; margin: 0 }
h1 { margin: 0; font-size: 1.15rem; white-space: nowrap }
h1 :global(svg) { display: inline; margin-right: 0.45rem; color: var(--primary-text); vertical-align: -0.15em }
hgroup p { margin: 0; overflow: hidden; color: var(--muted-foreground); text-overflow: ellipsis; white-space: nowrap }
.group { display: flex }

@media (max-width: 52rem) {
  .top-bar { justify-content: space-between; gap: 0.25rem; padding-inline: 0.6rem }
  hgroup { flex-basis: 100%; padding: 0.15rem 0.25rem }
  .segmented :global(svg), .report-button :global(svg) { display: none }
  .segmented button, .report-button { padding-inline: 0.5rem }
  .group :global(button) { width: 2rem; min-width: 0 }
}
