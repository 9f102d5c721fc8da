.refuge { fill: #5fe0a422; stroke: var(--safe); stroke-width: 4; stroke-dasharray: 0 9; stroke-linecap: round; }
.halo { fill: #e01e2614; stroke: white; stroke-width: 6; }
.edge { fill: none; stroke: var(--alarm); stroke-width: 3; stroke-dasharray: 10 5; }
.filling { fill: var(--alarm); opacity: 0.25; }
