.legend { margin-top: auto; padding: 0.75rem 1rem; border-top: 1px solid var(--border); color: var(--muted-foreground); font-size: 0.82rem }
ul { display: flex; flex-wrap: wrap; gap: 0.2rem 0.8rem; margin: 0 0 0.4rem; padding: 0; list-style: none }
li { display: flex; align-items: center; gap: 0.3rem; margin: 0 }
.legend > p { margin: 0 }
.link { font-size: inherit }

i { width: 0.9rem; height: 0.6rem; border: 1px solid }
.open { height: 2px; border-color: var(--sight) }
.screen { height: 4px; border: 0; background: var(--remedy) }
.private { border-color: var(--patio-edge); background: var(--patio) }
.glass { height: 0.4rem; border-color: var(--glass-edge); background: var(--glass) }
.obscured { background: repeating-linear-gradient(90deg, var(--obscured) 0 3px, var(--glass) 3px 5px) }
.escape { height: 0.9rem; border-style: dashed; color: var(--glass-edge); font: 700 0.7rem / 1 sans-serif; text-align: center }

.help { width: 36rem; color: var(--foreground); font-size: 1rem }
h2 { outline: none }
