/* Its height doesn't follow its words, or the stamp would shift in the middle of a visit. */
.commission {
  grid-area: commission;
  display: flex;
  align-items: center;
  align-self: end;
  gap: 0.6rem;
  height: 5.4rem;
  padding: 0 0.7rem;
  border: 3px solid var(--gold);
  font-size: 0.95rem;
  line-height: 1.15;
}

b { display: block; font-size: 1.1em; }
.won { border-color: #8a6414; background: #ffd75e; }
.over { border-color: #b9ae98; background: #e6dcc8; }

@media (orientation: portrait) {
  .commission { height: 42px; padding: 0 0.4rem; gap: 0.4rem; border-width: 2px; font-size: 14px; }
  b { display: inline; font-size: 1em; }
}

@media (orientation: landscape) and ((max-height: 540px) or (max-width: 1000px)) {
  .commission { height: 88px; padding: 0 0.35rem; gap: 0.4rem; border-width: 2px; font-size: 14px; }
}
