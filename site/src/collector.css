/* Its height doesn't follow its words, or the stamp would shift in the middle of a visit. */
.commission {
  grid-area: commission;
  display: flex;
  align-items: center;
  align-self: end;
  gap: 0.6rem;
  height: 5.4rem;
  padding: 0 0.7rem;
  border: 3px solid var(--gold);
  font-size: 0.95rem;
  line-height: 1.15;
}

b { display: block; font-size: 1.1em; }
.won { border-color: #8a6414; background: #ffe9a3; animation: glow 1.2s ease-out; }
.won svg { flex: none; width: 3rem; animation: press 0.35s ease-in; }
.over { border-color: #b9ae98; background: #e6dcc8; }

.fee {
  fill: #ffc82e;
  stroke: #4d3000;
  stroke-width: 7;
  stroke-linejoin: round;
  paint-order: stroke;
  font-size: 46px;
  font-weight: bold;
  text-anchor: middle;
}

@keyframes glow {
  from { background: #ffc82e; box-shadow: 0 0 24px 10px #ffc82e; }
}

@keyframes press {
  from { opacity: 0; scale: 3; }
}
