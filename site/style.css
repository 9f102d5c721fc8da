@import "stet/look";
@import "./layouts.css";

@palette { color: #ab3550; gray: warm }

:root {
  --font-sans: "Iowan Old Style", "Palatino Linotype", Georgia, "Liberation Serif", serif;
  --font-heading: var(--font-sans);
  --font-size: 17px;
  --radius: 4px;
  --paper: #fffaf0;
  --manila: #ecd9b0;
  --carmine: #ab3550;
  --soot: #2b2530;
  --gold: #e6b84a;
  --alarm: #e01e26;
  --safe: #17835a;
  --lifted: 0 1px 2px #0006, 0 12px 32px #0005;
}

body { background: radial-gradient(ellipse at 50% 35%, #35604f, #15291f) fixed #1c3529; }

main {
  display: grid;
  grid-template-columns: minmax(0, 1fr);
  place-items: center;
  min-height: 100dvh;
  padding: 12px;
  overflow-x: clip;
  background: none;
  outline: none;
}

h1, h2, p { margin: 0; }

.sheet {
  padding: 1rem;
  border-radius: 3px;
  background: var(--paper);
  color: var(--soot);
  box-shadow: var(--lifted);
}

.kicker {
  color: var(--carmine);
  font-size: 0.78rem;
  font-weight: bold;
  letter-spacing: 0.14em;
  text-transform: uppercase;
}

/* A stage is a stack of pictures that share one view box. */
.stage { position: relative; aspect-ratio: 540 / 640; user-select: none; }
.stage > * { position: absolute; inset: 0; width: 100%; height: 100%; }
.trailing { transition: rotate 0.35s cubic-bezier(0.3, 1.9, 0.5, 1); }

.chart { width: 100%; max-height: 28dvh; background: #c4dcd8; }
.letter-token { transition: translate 1.4s ease-in-out; }

@media (prefers-reduced-motion: reduce) {
  * { animation: none !important; transition: none !important; }
}
