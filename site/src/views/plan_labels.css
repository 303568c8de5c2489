text { text-anchor: middle; fill: var(--ink); pointer-events: none }
.house-name { font-size: 13px; font-weight: 650 }
.house-note { font-size: 10px; letter-spacing: 0.04em; opacity: 0.7 }

/* The spots in a deep room reach the middle of a house, where its name is. */
.house-name, .house-note { paint-order: stroke; stroke: var(--old-house); stroke-width: 4px; stroke-linejoin: round }
.new { stroke: var(--new-house) }

.note { font-size: 11px; paint-order: stroke; stroke: var(--ground); stroke-width: 4px; stroke-linejoin: round }
.note.screen { fill: var(--remedy); font-weight: 700 }

@container (max-width: 30rem) {
  .note:not(.screen), .house-note { display: none }
  .house-name { font-size: 11px; translate: 0 5px }
}
