.plan {
  position: relative;
  height: 100%;
  container-type: size;
  overflow: clip;
  background: var(--ground);
  transition: background-color 0.4s;
  user-select: none;
}
