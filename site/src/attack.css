.ring-edge { fill: #5fe0a422; stroke: #06381f; stroke-width: 8; }
.ring { fill: none; stroke: #1fdc6c; stroke-width: 5; }
.halo { fill: #e01e2614; stroke: white; stroke-width: 6; }
.edge { fill: none; stroke: var(--alarm); stroke-width: 3; stroke-dasharray: 10 5; }
.filling { fill: var(--alarm); opacity: 0.25; }
