.lever { display: block; width: 100%; }
.floor { stroke: var(--muted-foreground); vector-effect: non-scaling-stroke; }
.timber { fill: var(--wood); stroke: var(--wood-edge); stroke-width: 0.5; }
.pivot { fill: var(--tone-text); }

.lean { color: var(--tone-text); }
.arrow, text { fill: currentColor; font-weight: 600; }
.arm { fill: none; stroke: currentColor; vector-effect: non-scaling-stroke; }
