@import "stet/look";

@palette { color: #ab3550; gray: warm }

:root {
  --font-sans: "Iowan Old Style", "Palatino Linotype", Georgia, "Liberation Serif", serif;
  --font-heading: var(--font-sans);
  --font-size: 17px;
  --radius: 4px;
  --paper: #fffaf0;
  --manila: #ecd9b0;
  --carmine: #ab3550;
  --soot: #2b2530;
  --gold: #e6b84a;
  --alarm: #e01e26;
  --safe: #17835a;
  --lifted: 0 1px 2px #0006, 0 12px 32px #0005;
}

body { background: radial-gradient(ellipse at 50% 35%, #35604f, #15291f) fixed #1c3529; }

main {
  display: grid;
  grid-template-columns: minmax(0, 1fr);
  place-items: center;
  min-height: 100dvh;
  padding: 12px;
  overflow-x: clip;
  background: none;
  outline: none;
}

h1, h2, p { margin: 0; }

.sheet {
  padding: 1rem;
  border-radius: 3px;
  background: var(--paper);
  color: var(--soot);
  box-shadow: var(--lifted);
}

.kicker {
  color: var(--carmine);
  font-size: 0.78rem;
  font-weight: bold;
  letter-spacing: 0.14em;
  text-transform: uppercase;
}

/* A stage is a stack of pictures that share one view box. */
.stage { position: relative; aspect-ratio: 540 / 640; user-select: none; }
.stage > * { position: absolute; inset: 0; width: 100%; height: 100%; }
.trailing { transition: rotate 0.35s cubic-bezier(0.3, 1.9, 0.5, 1); }

.chart { width: 100%; max-height: 28dvh; background: #c4dcd8; }
.letter-token { transition: translate 1.4s ease-in-out; }

.desk {
  --stage-width: min(52vw, (100dvh - 24px) * 540 / 640);
  display: grid;
  grid-template:
    "itinerary stamp commission" auto
    "itinerary stamp mirror" auto
    "buttons stamp gauge" auto / minmax(0, 17.5rem) var(--stage-width) minmax(0, 17.5rem);
  gap: 1rem;
}

.blotter { grid-area: stamp; position: relative; align-self: center; container-type: inline-size; }

/* Where there's height to spare, it goes above and below the panels. */
@media (orientation: landscape) and ((min-height: 700px) or ((min-height: 481px) and (max-width: 1000px))) {
  .desk { grid-template-rows: 1fr auto 1fr; }
}

@media (orientation: landscape) and (max-width: 700px) {
  .desk { gap: 6px; }
}

/* In the lowest windows, the commission takes the map's place. */
@media (orientation: landscape) and (max-height: 380px) {
  .desk {
    grid-template-areas: "commission stamp mirror" "itinerary stamp mirror" "buttons stamp gauge";
    row-gap: 6px;
  }

  .chart { display: none; }
}

@media (orientation: portrait) {
  .desk {
    --stage-width: min(100vw - 24px, (100dvh - 296px) * 540 / 640);
    grid-template: "itinerary buttons" "gauge gauge" "commission commission" "stamp stamp" "mirror mirror" / 1fr auto;
    gap: 6px;
    width: min(100%, max(22rem, var(--stage-width)));
  }

  .blotter { justify-self: center; width: var(--stage-width); }
}

/* A window that's both narrow and low has the commission on top, and one column of panels. */
@media (max-width: 567px) and ((max-height: 520px) or (orientation: landscape)) {
  .desk {
    --panel-width: max(112px, 28vw);
    --stage-width: min(100vw - 18px - var(--panel-width), (100dvh - 60px) * 540 / 640);
    grid-template:
      "commission commission" auto
      "stamp itinerary" auto
      "stamp mirror" auto
      "stamp gauge" auto
      "stamp buttons" auto / var(--stage-width) var(--panel-width);
    gap: 6px;
    width: auto;
    margin: -6px;
  }
}

@media (prefers-reduced-motion: reduce) {
  * { animation: none !important; transition: none !important; }
}
