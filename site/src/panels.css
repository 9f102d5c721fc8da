.itinerary { grid-area: itinerary; display: grid; gap: 0.6rem; align-self: end; }
ol { display: grid; gap: 1px; margin: 0; padding: 0; list-style: none; }
li { display: flex; align-items: center; gap: 0.5rem; margin: 0; padding: 0.15rem 0.5rem; border-radius: 3px; }
li[aria-current] { background: var(--manila); font-weight: bold; }
time { margin-left: auto; font-size: 0.85rem; white-space: nowrap; }
.dot { flex: none; width: 0.6rem; height: 0.6rem; border-radius: 50%; }

.mirror { grid-area: mirror; display: grid; gap: 0.6rem; align-self: end; }

.likeness { justify-self: center; width: min(80%, 27dvh, 100dvh - 440px); }

.reflection {
  display: block;
  width: 100%;
  border: 7px ridge var(--gold);
  border-radius: 50%;
  background: linear-gradient(130deg, #eef6f8, #b5ced9);
}

q { align-content: center; min-height: 2.6em; font-size: 1.1rem; font-style: italic; line-height: 1.3; text-align: center; }

.gauge { grid-area: gauge; display: grid; grid-template-columns: 30% 1fr; align-items: center; gap: 0.7rem; align-self: start; }
.gauge svg { width: 100%; border-radius: 50%; background: var(--manila); }

.reading { display: grid; gap: 0.25rem; }
.reading p { display: flex; align-items: baseline; justify-content: space-between; line-height: 1.1; }
.reading b { font-size: 1.35rem; font-variant-numeric: lining-nums tabular-nums; }
.bar { position: relative; height: 0.65rem; border-radius: 2px; background: #e6dcc8; }
.level { height: 100%; border-radius: inherit; background: var(--soot); transition: width 0.3s; }
.poise .level { background: var(--carmine); }
.enough .level { background: var(--safe); }
.quota { position: absolute; top: -4px; bottom: -4px; width: 3px; background: var(--alarm); transition: left 0.6s; }

/* The map gives way before the list of offices would push the desk out of the window. */
@media (min-height: 541px) and (min-width: 1001px) {
  .itinerary :global(.chart) { max-height: min(28dvh, 100dvh - 450px); }
}

/* In a small window, each panel is a strip. */
@media (orientation: portrait), (max-height: 540px), (max-width: 1000px) {
  .sheet { padding: 0.4rem 0.6rem; }
  .itinerary { gap: 0; align-self: stretch; align-content: center; }
  li:not([aria-current]) { display: none; }
  li[aria-current] { padding: 0; background: none; }
  .mirror { grid-template-columns: 4.2rem 1fr; align-items: center; gap: 0 0.7rem; }
  .likeness { grid-row: span 2; width: 100%; }
  .reflection { border-width: 3px; }
  q { font-size: 0.95rem; text-align: start; }
  .gauge { grid-template-columns: 3.4rem 1fr; }
  .reading { gap: 0.15rem; }
  .reading b { font-size: 1.1rem; }
}

@media (orientation: portrait) {
  .itinerary :global(.chart) { display: none; }
  .mirror, .gauge { padding-block: 0.2rem; }
  .gauge { grid-template-columns: 2.8rem 1fr; }
  .gauge small { line-height: 1.1; }

  /* On the narrowest phones, another line of either would shift the stamp. */
  li { font-size: min(1rem, 4.2vw); }
  q { font-size: min(0.95rem, 4.2vw); }
}

/* Here the strips are too narrow for a picture beside their words. */
@media (orientation: landscape) and (max-width: 800px) {
  li { flex-wrap: wrap; gap: 0 0.3rem; font-size: 0.85rem; }
  time { margin-left: 0; }
  .mirror, .gauge { grid-template-columns: minmax(0, 1fr); }
  .likeness, .gauge svg { display: none; }
  .reading p { flex-wrap: wrap; }
}

/* The narrowest strips have smaller words. */
@media (orientation: landscape) and (max-width: 700px), (max-width: 567px) and (max-height: 520px) {
  .sheet { padding: 0.3rem 0.35rem; font-size: 14px; line-height: 1.2; }
  .kicker { letter-spacing: 0; }
  li, q { font-size: 1em; }
  .gauge small { font-size: 13px; }
  .reading p { flex-wrap: nowrap; align-items: center; gap: 0.2rem; }
}

/* In a window that's both narrow and low, there's room for just the readings. */
@media (max-width: 567px) and ((max-height: 520px) or (orientation: landscape)) {
  .itinerary :global(.chart), .dot, .likeness, q, .gauge svg { display: none; }
  li { flex-direction: column; align-items: start; gap: 0; }
  time { margin-left: 0; }
  .mirror, .gauge { grid-template-columns: minmax(0, 1fr); align-self: stretch; }
}
