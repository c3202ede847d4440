.board { margin: 0; border: 1px solid var(--border); border-radius: var(--radius); background: var(--card); overflow: hidden; }
#plan { display: block; width: 100%; margin-inline: auto; overflow: visible; user-select: none; touch-action: pinch-zoom; }

/* End leaves nearly always tip at an end, where a long label can reach past the frame. */
#plan.end-leaves { width: 97%; }
@media (max-width: 36rem) {
  #plan.end-leaves { width: 90%; margin-block: 0.4rem; }
}

.grip { fill: transparent; stroke: #7a3d12; cursor: grab; outline: none; }
.grip, .grip * { stroke-width: 1.5px; vector-effect: non-scaling-stroke; }
.grip:hover, .grip:focus-visible { fill: #fff4; stroke-width: 3px; }
.grip.size { fill: var(--card); stroke: var(--primary-text); cursor: ew-resize; }
.grip.across { cursor: ns-resize; }

/* A finger needs a larger target than a pointer does. */
@media (pointer: coarse) {
  circle.grip, .grip > * { transform: scale(1.8); transform-box: fill-box; transform-origin: center; }
}

figcaption { display: flex; flex-wrap: wrap; gap: 0.3rem 1.5rem; justify-content: space-between; margin: 0; padding: 0.5rem 0.9rem; border-top: 1px solid var(--border); font-size: 0.78rem; }
