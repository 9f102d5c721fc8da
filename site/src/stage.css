.stage { overflow: hidden; border-radius: 3px; background: var(--manila); box-shadow: var(--lifted); }
.pad { cursor: crosshair; touch-action: none; }

.peril { fill: none; stroke: var(--alarm); stroke-width: 4; }
.refuge { fill: #5fe0a422; stroke: var(--safe); stroke-width: 4; stroke-dasharray: 0 9; stroke-linecap: round; }
.halo { fill: #e01e2614; stroke: white; stroke-width: 6; }
.edge { fill: none; stroke: var(--alarm); stroke-width: 3; stroke-dasharray: 10 5; }
.filling { fill: var(--alarm); opacity: 0.25; }

.thump { animation: thump 0.22s ease-out; }

@keyframes thump {
  20% { translate: 0 6px; }
  60% { translate: 0 -2px; }
}
