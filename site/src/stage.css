.stage { overflow: hidden; border-radius: 3px; background: var(--manila); box-shadow: var(--lifted); }
svg { will-change: transform; }

.peril { fill: none; stroke: var(--alarm); stroke-width: 4; }

.thump { animation: thump 0.22s ease-out; }

@keyframes thump {
  20% { translate: 0 6px; }
  60% { translate: 0 -2px; }
}
