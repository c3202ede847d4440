.board { margin: 0; border: 1px solid var(--border); border-radius: var(--radius); background: var(--card); overflow: hidden; }

/* Its variables come from ScreenRoom, in label_room.stet. */
#plan { display: block; width: var(--plan-width); margin-inline: auto; overflow: visible; user-select: none; touch-action: pinch-zoom; }

@media (max-width: 36rem) {
  #plan { width: var(--phone-plan-width); margin-block: var(--phone-plan-margin); }
}

figcaption { display: flex; flex-wrap: wrap; gap: 0.3rem 1.5rem; justify-content: space-between; margin: 0; padding: 0.5rem 0.9rem; border-top: 1px solid var(--border); font-size: 0.78rem; }
