/* A notice stays above the picture, where it can't hide her. */
.notices { position: absolute; inset: 1.5% 0 auto; display: grid; justify-content: center; pointer-events: none; }

.notice {
  display: grid;
  min-width: 74cqw;
  padding: 1.4cqw 4cqw;
  outline: 1px solid;
  outline-offset: -5px;
  background: var(--paper);
  color: var(--soot);
  box-shadow: 0 3px 10px #0006;
  font-size: 3.5cqw;
  line-height: 1.2;
  text-align: center;
  rotate: -1deg;
  animation: drop 0.25s ease-out;
}

.notice b { font-size: 6.4cqw; }
.arrival { margin-top: -1cqw; padding-block: 1.2cqw; outline-offset: -0.7cqw; line-height: 1.1; }
.arrival b { font-size: 5.4cqw; }
/* The island's calendar goes beside its name, since another line would cover the picture. */
.heading { display: flex; align-items: baseline; justify-content: center; gap: 2cqw; white-space: nowrap; }
.wanted { color: #7a5200; font-weight: bold; }
.verdict { background: var(--safe); color: white; }
.short { background: #b3151c; }

@keyframes drop {
  from { translate: 0 -120%; }
}
