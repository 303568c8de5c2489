.plan-pane { position: relative; display: grid; grid-template: auto minmax(0, 1fr) / minmax(0, 1fr); height: 100% }

.plan {
  position: relative;
  container-type: size;
  overflow: clip;
  background: var(--ground);
  transition: background-color 0.4s;
  outline: none;
  cursor: grab;
  touch-action: none;
  user-select: none;
}

.plan:focus-visible::after { content: ""; position: absolute; inset: 0; box-shadow: inset 0 0 0 2px var(--ring); pointer-events: none }
.part { cursor: move }
.placing { cursor: crosshair }
.placing :global(*) { pointer-events: none }
.plan .part.selected :global(.outline) { stroke: var(--handle); stroke-width: 3px }

.handle { fill: var(--background); stroke: var(--handle); stroke-width: 2px; cursor: crosshair }
.handle.turn { fill: var(--handle); cursor: alias }
@media (pointer: coarse) { .handle { r: 10px } }

.scale { position: absolute; bottom: 0.75rem; left: 0.75rem; display: flex; align-items: end; gap: 0.15rem; color: var(--ink); font-size: 11px; pointer-events: none }
.scale :global(svg) { width: 16px; height: 16px }

.bar {
  width: calc(min(100cqw, 100cqh * var(--aspect)) * var(--share));
  margin-left: 0.6rem;
  border-bottom: 2px solid;
  text-align: center;
}
