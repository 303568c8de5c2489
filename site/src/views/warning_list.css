.plan-warning { display: grid; gap: 0.35rem; margin: 0.75rem 1rem }
h2 { margin: 0; font-size: 1rem }
ul { margin: 0; padding: 0; list-style: none }
button { overflow-wrap: anywhere; text-align: start; white-space: normal }
