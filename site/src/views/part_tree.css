.part-tree { padding: 0.5rem }
.empty { margin: 1rem }
