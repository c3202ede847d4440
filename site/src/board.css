.board { margin: 0; border: 1px solid var(--border); border-radius: var(--radius); background: var(--card); overflow: hidden; }
#plan { display: block; width: 100%; margin-inline: auto; overflow: visible; user-select: none; touch-action: pinch-zoom; }

/* End leaves nearly always tip at an end, where a long label can reach past the frame. */
#plan.end-leaves { width: 97%; }
@media (max-width: 36rem) {
  #plan.end-leaves { width: 90%; margin-block: 0.4rem; }
}

figcaption { display: flex; flex-wrap: wrap; gap: 0.3rem 1.5rem; justify-content: space-between; margin: 0; padding: 0.5rem 0.9rem; border-top: 1px solid var(--border); font-size: 0.78rem; }
