path { fill: none; stroke: var(--muted-foreground); stroke-width: 0.8px; vector-effect: non-scaling-stroke; }
text { fill: var(--foreground); text-anchor: middle; }
