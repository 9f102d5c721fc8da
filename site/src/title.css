.title-screen {
  display: grid;
  grid-template-columns: minmax(0, 35rem) minmax(0, min(34rem, 78dvh));
  align-items: center;
  gap: 1.5rem;
}

.sheet { display: grid; gap: 0.8rem; padding: 1.6rem 2.2rem; }
h1 { font-size: clamp(2rem, 4vw, 2.7rem); font-style: italic; line-height: 1; }
.lede { font-size: 1.15rem; }
.how-to { display: grid; gap: 0.6rem; margin: 0; padding-left: 1.3rem; }
.how-to b, .how-to li::marker { color: var(--carmine); font-weight: bold; }
.primary { margin-top: 0.4rem; height: 3.2rem; font-size: 1.25rem; }
.muted { font-size: 0.9rem; text-align: center; }

.poster { rotate: 3deg; }
.preening { transform-origin: 50% 80%; animation: preen 2.6s ease-in-out infinite alternate; }

@keyframes preen {
  from { rotate: -3deg; }
  to { rotate: 1deg; }
}

@media (max-width: 760px) {
  .title-screen { grid-template-columns: minmax(0, 31rem); gap: 0; }
  .poster { order: -1; justify-self: center; height: 28dvh; }
  .sheet { gap: 0.6rem; padding: 1.2rem; font-size: 0.95rem; }
  .lede { font-size: 1rem; }
}

/* The button has the focus. Below the instructions, it would scroll the title out of a low window. */
@media (max-height: 640px), (max-width: 1000px) and (max-height: 840px) {
  .how-to, .muted { order: 1; }
}
