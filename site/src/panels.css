.itinerary { grid-area: itinerary; display: grid; gap: 0.6rem; align-self: end; }
ol { display: grid; gap: 1px; margin: 0; padding: 0; list-style: none; }
li { display: flex; align-items: center; gap: 0.5rem; margin: 0; padding: 0.15rem 0.5rem; border-radius: 3px; }
li[aria-current] { background: var(--manila); font-weight: bold; }
time { margin-left: auto; font-size: 0.85rem; white-space: nowrap; }
.dot { flex: none; width: 0.6rem; height: 0.6rem; border-radius: 50%; }

.mirror { grid-area: mirror; display: grid; gap: 0.6rem; align-self: end; }

.likeness { justify-self: center; }

.reflection {
  display: block;
  width: 100%;
  border: 7px ridge var(--gold);
  border-radius: 50%;
  background: linear-gradient(130deg, #eef6f8, #b5ced9);
}

q { align-content: center; min-height: 2.6em; font-size: 1.1rem; font-style: italic; line-height: 1.3; text-align: center; }

.gauge { grid-area: gauge; display: grid; grid-template-columns: 30% 1fr; align-items: center; gap: 0.7rem; align-self: start; }
.gauge svg { width: 100%; border-radius: 50%; background: var(--manila); }

.reading { display: grid; gap: 0.25rem; }
.reading p { display: flex; align-items: baseline; justify-content: space-between; line-height: 1.1; }
.reading b { font-size: 1.35rem; font-variant-numeric: lining-nums tabular-nums; }
.bar { position: relative; height: 0.65rem; border-radius: 2px; background: #e6dcc8; }
.level { height: 100%; border-radius: inherit; background: var(--soot); transition: width 0.3s; }
.poise .level { background: var(--carmine); }
.enough .level { background: var(--safe); }
.quota { position: absolute; top: -4px; bottom: -4px; width: 3px; background: var(--alarm); transition: left 0.6s; }
