section { margin-top: 1.75rem }
h3, p { margin: 0 0 0.5rem; break-after: avoid }
