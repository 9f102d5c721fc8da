/*
  The desk has four layouts, and every window gets just one.

  Layout    The window, in pixels                   What it hides
  wide      landscape, over 1000 wide and 540 high  nothing
  sideways  any other landscape over 567 wide       up to 800 wide, her picture and the clerk's
                                                    up to 380 high, the map
  upright   portrait, over 520 high                 the map
  cramped   any other, so at most 567 wide          the map, both pictures, her remarks and the
                                                    office's dot of ink

  All but the wide one make each panel a strip, and hide the other offices and the hint by Pause.
  A panel's own style sheet draws it in full, and has no media queries.
*/

/* The wide and sideways layouts have these three columns, with the stamp in the middle. */
.desk {
  /* The page has 12px of padding on each side. */
  --page-padding: 24px;
  /* This is the stage's width over its height. */
  --stage-shape: 540 / 640;
  --stage-width: min(52vw, (100dvh - var(--page-padding)) * var(--stage-shape));
  display: grid;
  grid-template:
    "itinerary stamp commission" auto
    "itinerary stamp mirror" auto
    "buttons stamp gauge" auto / minmax(0, 17.5rem) var(--stage-width) minmax(0, 17.5rem);
  gap: 1rem;
}

.blotter { grid-area: stamp; position: relative; align-self: center; container-type: inline-size; }

/* Wide */
@media (orientation: landscape) and (width > 1000px) and (height > 540px) {
  /* The map gives way before the left column would leave the window. The list of offices, Pause and
     its hint, the gap and the padding take about 410px, and the rest is to spare. */
  .desk .chart { max-height: min(28dvh, 100dvh - 450px); }

  /* So does her picture on the right. The commission, her remark and poise, the gauge, the gaps and
     the padding take about 385px. The rest allows for the picture being taller than it's wide. */
  .desk .likeness { width: min(80%, 27dvh, 100dvh - 440px); }

  /* Where there's height to spare, it goes above and below the panels. */
  @media (height >= 700px) {
    .desk { grid-template-rows: 1fr auto 1fr; }
  }
}

/* The strips, which the other three layouts share */
@media (orientation: portrait), (width <= 1000px), (height <= 540px) {
  .desk li:not([aria-current]), .desk .pause p { display: none; }

  .desk .itinerary { gap: 0; align-self: stretch; align-content: center; }
  .desk li[aria-current] { padding: 0; background: none; }
  .desk .commission { gap: 0.4rem; border-width: 2px; font-size: 14px; }
  .desk .mirror { align-items: center; gap: 0 0.7rem; }
  .desk .likeness { grid-row: span 2; width: 100%; }
  .desk .reflection { border-width: 3px; }
  .desk q { text-align: start; }
  .desk .reading { gap: 0.15rem; }
  .desk .reading b { font-size: 1.1rem; }
  .desk .pause button { height: 3.2rem; }
}

/* Sideways */
@media (orientation: landscape) and (width > 567px) and ((width <= 1000px) or (height <= 540px)) {
  .desk .panel { padding: 0.4rem 0.6rem; }
  .desk .commission { height: 88px; padding: 0 0.35rem; }
  .desk .won svg { width: 18%; }
  .desk .mirror { grid-template-columns: 4.2rem 1fr; }
  .desk .gauge { grid-template-columns: 3.4rem 1fr; }
  .desk q { font-size: 0.95rem; }

  /* These strips are too narrow for a picture beside their words. */
  @media (width <= 800px) {
    .desk .likeness, .desk .gauge svg { display: none; }

    .desk .mirror, .desk .gauge { grid-template-columns: minmax(0, 1fr); }
    .desk li { flex-wrap: wrap; gap: 0 0.3rem; }
    .desk time { margin-left: 0; }
  }

  /* The wider of those wrap their readings, and the narrower have smaller words. */
  @media (700px < width <= 800px) {
    .desk li { font-size: 0.85rem; }
    .desk .reading p { flex-wrap: wrap; }
  }

  @media (width <= 700px) {
    .desk { gap: 6px; }
    .desk .panel { padding: 0.3rem 0.35rem; font-size: 14px; line-height: 1.2; }
    .desk .kicker { letter-spacing: 0; }
    .desk .commission { height: 104px; }
    .desk .commission b, .desk q { font-size: 1em; }
    .desk .gauge small { font-size: 13px; }
    .desk .reading p { align-items: center; gap: 0.2rem; }
  }

  /* In the lowest windows, the commission takes the map's place. */
  @media (height <= 380px) {
    .desk .chart { display: none; }

    .desk {
      grid-template-areas: "commission stamp mirror" "itinerary stamp mirror" "buttons stamp gauge";
      row-gap: 6px;
    }
  }

  /* Where there's height to spare, it goes above and below the panels. */
  @media (width <= 1000px) and (height >= 481px) {
    .desk { grid-template-rows: 1fr auto 1fr; }
  }
}

/* Upright */
@media (orientation: portrait) and (height > 520px) {
  .desk .chart { display: none; }

  .desk {
    /* The four strips take about 238px, their gaps 24px and the padding 24px. The rest is to spare. */
    --other-rows: 296px;
    --stage-width: min(100vw - var(--page-padding), (100dvh - var(--other-rows)) * var(--stage-shape));
    grid-template: "itinerary buttons" "gauge gauge" "commission commission" "stamp stamp" "mirror mirror" / 1fr auto;
    gap: 6px;
    width: min(100%, max(22rem, var(--stage-width)));
  }

  .desk .blotter { justify-self: center; width: var(--stage-width); }
  .desk .itinerary { padding: 0.4rem 0.6rem; }
  .desk .commission { height: 42px; padding: 0 0.4rem; }
  .desk .commission b { display: inline; font-size: 1em; }
  .desk .won svg { width: 32px; }
  .desk .mirror { grid-template-columns: 4.2rem 1fr; padding: 0.2rem 0.6rem; }
  .desk .gauge { grid-template-columns: 2.8rem 1fr; padding: 0.2rem 0.6rem; }
  .desk .gauge small { line-height: 1.1; }

  /* On the narrowest phones, another line of either would shift the stamp. */
  .desk li { font-size: min(1rem, 4.2vw); }
  .desk q { font-size: min(0.95rem, 4.2vw); }
}

/* Cramped, which has the commission on top, and just the readings in a column beside the stamp */
@media (width <= 567px) and ((height <= 520px) or (orientation: landscape)) {
  .desk :is(.chart, .dot, .likeness, q, .gauge svg) { display: none; }

  .desk {
    /* The margin leaves 12px of the page's padding. With that go a gap and the 42px commission. */
    --other-rows: calc(12px + 6px + 42px);
    --panel-width: max(112px, 28vw);
    --other-columns: calc(12px + 6px + var(--panel-width));
    --stage-width: min(100vw - var(--other-columns), (100dvh - var(--other-rows)) * var(--stage-shape));
    grid-template:
      "commission commission" auto
      "stamp itinerary" auto
      "stamp mirror" auto
      "stamp gauge" auto
      "stamp buttons" auto / var(--stage-width) var(--panel-width);
    gap: 6px;
    margin: -6px;
  }

  .desk .panel { padding: 0.3rem 0.35rem; font-size: 14px; line-height: 1.2; }
  .desk .kicker { letter-spacing: 0; }
  .desk li { flex-direction: column; align-items: start; gap: 0; }
  .desk time { margin-left: 0; }
  .desk .commission { height: 42px; padding: 0 0.4rem; }
  .desk .commission b { display: inline; font-size: 1em; }
  .desk .won svg { width: 32px; }
  .desk .mirror, .desk .gauge { grid-template-columns: minmax(0, 1fr); align-self: stretch; }
  .desk .gauge small { font-size: 13px; }
  .desk .reading p { align-items: center; gap: 0.2rem; }

  /* The quota's line is as tight here as in the upright layout. */
  @media (orientation: portrait) {
    .desk .gauge small { line-height: 1.1; }
  }
}
