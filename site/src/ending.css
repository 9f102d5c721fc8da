.ending {
  display: grid;
  grid-template-columns: minmax(300px, 1fr) minmax(0, 20rem);
  align-items: center;
  gap: 1.5rem;
  width: min(100%, 88rem);
  padding: 0 0.5rem;
}

/* It's no taller than the window, zoom buttons and all, and stays in view beside a longer sheet. */
.keepsake {
  position: sticky;
  inset-block: 12px;
  justify-self: center;
  width: min(100%, (100dvh - 80px) * 1240 / 780);
  container-type: inline-size;
  background: var(--manila);
  box-shadow: var(--lifted);
  animation: arrive 0.9s cubic-bezier(0.2, 0.8, 0.3, 1);
}

/* A small envelope has no room for the buttons in its margin, so they go below it. */
@container (max-width: 640px) {
  .keepsake :global(.zoomable-buttons) { position: static; justify-content: end; padding: 4px; }
}

.sheet { display: grid; gap: 0.6rem; padding: 1.3rem; text-align: center; }
.likeness { justify-self: center; width: 8.5rem; }
h1 { outline: none; font-size: 1.55rem; font-style: italic; line-height: 1.1; }
q { font-style: italic; }

dl { display: grid; grid-template-columns: 1fr auto; gap: 0.15rem 0; margin: 0.3rem 0; font-size: 0.95rem; }
dt { color: inherit; font: inherit; text-align: start; }
dd { margin: 0; font-variant-numeric: lining-nums tabular-nums; text-align: end; white-space: nowrap; }
.total { margin-top: 0.2rem; padding-top: 0.3rem; border-top: 3px double; color: var(--carmine); font-weight: bold; }

@keyframes arrive {
  from { opacity: 0; scale: 1.6; translate: -20% 0; rotate: -4deg; }
}

@media (max-height: 540px) {
  .ending { align-items: start; }
}

@media (max-width: 900px) {
  .ending { gap: 0.8rem; padding: 0; }
}

@media (min-width: 568px) and (max-width: 660px) {
  .sheet { padding-inline: 0.6rem; }
  dl { font-size: 0.85rem; }
}

@media (max-width: 567px), (max-width: 900px) and (orientation: portrait) {
  .ending { grid-template-columns: minmax(0, 1fr); }

  /* The top of the sheet shows too, and a scroll bar doesn't take the envelope under its least. */
  .keepsake { position: static; width: min(max(100%, 292px), (100dvh - 140px) * 1240 / 780); }
}
