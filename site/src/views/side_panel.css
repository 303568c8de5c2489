.list-panel { grid-area: list; display: grid; grid-template: auto minmax(0, 1fr) / minmax(0, 1fr); border-right: 1px solid var(--border) }
.lists { padding-inline: 1rem }
.list-body { margin: 0; padding: 0; overflow-y: auto }
