.inspector { display: grid; grid-template-columns: minmax(0, 1fr); gap: 0.75rem; padding: 0.9rem 1rem }
header { display: flex; align-items: start; justify-content: space-between }
h2 { margin: 0; font-size: 1.25rem; overflow-wrap: anywhere }
hgroup, p { margin: 0 }
.numbers { display: grid; grid-template-columns: repeat(2, minmax(0, 1fr)); gap: 0.75rem }

.own-view {
  display: flex;
  align-items: center;
  justify-content: space-between;
  padding: 0.4rem 0.6rem;
  border-radius: var(--radius);
  background: color-mix(in srgb, var(--sight) 9%, transparent);
  text-align: start;
}

.own-view + .own-view { margin-top: -0.45rem }
