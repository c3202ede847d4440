.grip { fill: transparent; stroke: #7a3d12; cursor: grab; outline: none; }
.grip, .grip * { stroke-width: 1.5px; vector-effect: non-scaling-stroke; }
.grip:hover, .grip:focus-visible { fill: #fff4; stroke-width: 3px; }
.grip.size { fill: var(--card); stroke: var(--primary-text); cursor: ew-resize; }
.grip.across { cursor: ns-resize; }

/* A finger needs a larger target than a pointer does. */
@media (pointer: coarse) {
  circle.grip, .grip > * { transform: scale(1.8); transform-box: fill-box; transform-origin: center; }
}
