@import "stet/look";

@palette { color: #0d7268; gray: warm }

/* Red is only for views that are open, and teal for what closes them. */
:root {
  --font-size: 14px;
  --font-heading: "Iowan Old Style", "Palatino Linotype", Charter, Georgia, serif;
  --ink: light-dark(#2c302b, #e9e7df);
  --sight: light-dark(#d3382b, #ff7d6e);
  --remedy: light-dark(#08806f, #45d6be);
  --handle: light-dark(#2563eb, #7db0ff);
  --new-house: light-dark(#fbe3ac, #75602f);
  --new-wall: light-dark(#7d5a1c, #e6c47c);
  --old-house: light-dark(#e0dcd5, #4a4a48);
  --old-wall: light-dark(#837e76, #9c9992);
  --glass: light-dark(#9fdcf7, #5fb7df);
  --glass-edge: light-dark(#1b6a94, #c8ecfc);
  --obscured: light-dark(#3d5a73, #eef4f8);
  --deck: light-dark(#e7c08b, #8d6c40);
  --patio: light-dark(#e9d9ee, #574566);
  --patio-edge: light-dark(#8c67a0, #b999cb);
  --fence: light-dark(#7a6247, #bda27f);
  --leaves: light-dark(#9cc968, #5c8a37);
  --needles: light-dark(#4f9069, #357552);
  --leaves-edge: light-dark(#3f7442, #93c486);
  --bark: light-dark(#7b6652, #b5a08b);
  --grid: light-dark(#1d3a2a14, #ffffff12);
}

.summer { --ground: light-dark(#e6f0d3, #1e2b1c); --sky: light-dark(#eaf6fb, #17242b) }
.winter { --ground: light-dark(#edf2f4, #1d2429); --sky: light-dark(#f4f6f9, #181c22) }

.app {
  display: grid;
  grid-template: "top top top" auto "list drawings details" minmax(0, 1fr) / 21rem minmax(0, 1fr) 22rem;
  height: 100dvh;
}

.drawings { grid-area: drawings; min-height: 0 }

/* On a tablet the details go under the list, and on a phone everything is in one column. */
@media (max-width: 75rem) {
  .app { grid-template: "top top" auto "list drawings" minmax(0, 1fr) "details drawings" minmax(0, 1.2fr) / 22rem minmax(0, 1fr) }
}

@media (max-width: 52rem) {
  .app { grid-template: "top" "drawings" 40rem "details" "list" / minmax(0, 1fr); height: auto }
}
