.details-panel { grid-area: details; display: flex; flex-direction: column; overflow-y: auto; border-left: 1px solid var(--border); outline: none }
.steps { padding: 0.9rem 1rem }
h2 { margin: 0; font-size: 1.25rem }
ol { display: grid; gap: 0.4rem; margin: 0.75rem 0; padding-left: 1.25rem }

@media (max-width: 75rem) { .details-panel { border: solid var(--border); border-width: 1px 1px 1px 0 } }
