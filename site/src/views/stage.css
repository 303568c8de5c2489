/* The box round a stage has to be a size container. */
.stage {
  position: absolute;
  inset: 0;
  margin: auto;
  width: min(100cqw, 100cqh * var(--aspect));
  height: min(100cqh, 100cqw / var(--aspect));
  max-width: none;
}

svg { overflow: visible }
