text { text-anchor: middle; dominant-baseline: central; }

.cushion { fill: var(--cushion); stroke: var(--chair); stroke-width: 0.5; }
.rail { fill: none; stroke: var(--chair); stroke-width: 4; stroke-linecap: round; }

.top, .leaf, .joint { fill: var(--wood); stroke: var(--wood-edge); stroke-width: 0.6; }
.leaf { fill: color-mix(in oklab, var(--wood), white 24%); }

.knees { fill: #fff3; stroke: #fffd; stroke-width: 0.5; }
.plate { fill: #fffdf8; stroke: #0003; stroke-width: 0.3; }
.plate-well { fill: none; stroke: #0002; stroke-width: 0.3; }
.seat-number { fill: #4a3b2c; font: 600 8px var(--font-sans); }

.post, .feet { color: var(--fixed); fill: currentColor; }
.travels { color: var(--traveling); }
.feet { opacity: 0.45; }
.feet polyline { stroke: currentColor; stroke-width: 4; stroke-linecap: round; }

.collides { stroke: var(--unsafe); stroke-width: 2.6; stroke-linecap: round; }
.collides .halo { stroke: white; stroke-width: 4.4; }

.footprint { fill: none; stroke: var(--fixed); stroke-width: 0.45; stroke-dasharray: 2 1.6; }

.hinge { stroke: var(--tone); stroke-width: 1.4; stroke-linecap: round; }
.tip circle { fill: var(--tone); stroke: white; stroke-width: 1.6; }
.tip rect { fill: var(--tone); }
.tip text { fill: white; font-size: 9.5px; font-weight: 600; }

/* label_room.stet leaves room for this. */
@media screen and (max-width: 36rem) {
  .tip-point > * { transform: scale(1.25); }
}
