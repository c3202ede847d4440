.warnings { position: relative; display: flex; flex-wrap: wrap; gap: 0.5rem; }
.collision { flex: 1 1 12rem; }
.collision.floating { position: absolute; top: calc(100% + 0.3rem); z-index: 1; box-shadow: 0 2px 8px #0004; }
.collision.gone { visibility: hidden; }
.verdict { flex: 20 1 20rem; }

.verdict, .collision {
  display: flex;
  gap: 0.7rem;
  align-items: center;
  padding: 0.55rem 0.9rem;
  border-radius: var(--radius);
  background: color-mix(in oklab, var(--tone) 11%, var(--card));
}
.warnings :global(svg) { flex: none; width: 1.5rem; height: 1.5rem; color: var(--tone-text); }
.warnings strong { color: var(--tone-text); }
.verdict > div { position: relative; flex: 1; }
.verdict p, .room { margin: 0; font-size: 0.85rem; text-wrap: wrap; }
.verdict p.floating { position: absolute; }
.room { visibility: hidden; }

.lengths { display: grid; grid-template-columns: repeat(auto-fit, minmax(7.5rem, 1fr)); gap: 0.5rem; padding: 2px; border: 0; box-shadow: none; overflow-x: auto; }
.lengths :global([role=tab]) {
  display: flex;
  flex-wrap: wrap;
  gap: 0.2rem 0.8rem;
  justify-content: center;
  align-content: start;
  height: auto;
  margin: 0;
  padding: 0.55rem 0.3rem;
  border: 1px solid var(--border);
  border-radius: var(--radius);
  background: var(--card);
  color: var(--foreground);
}
.lengths :global([role=tab][aria-selected=true]) { border-color: var(--primary); box-shadow: 0 0 0 1px var(--primary); }
.lengths svg { width: 6.5rem; height: 4rem; }
.lengths :global(.seat-number), .lengths :global(.knees) { display: none; }

.figures { min-width: 6.4rem; text-align: center; line-height: 1.3; white-space: nowrap; }
.length, .way, .load, .other-way { font-size: 0.75rem; font-weight: 400; color: var(--muted-foreground); }
.length { position: relative; white-space: normal; }
.own-line { display: block; white-space: nowrap; }
.count { font: 600 1.35rem var(--font-heading); }
.way, .other-way { min-height: 1.3em; }
.load:not(.steady), .other-way { color: var(--tone-text); font-weight: 700; }

@media (max-width: 36rem) {
  .lengths { grid-template-columns: repeat(auto-fit, minmax(6.6rem, 1fr)); gap: 0.4rem; }
  .lengths svg { width: 5.5rem; height: 3rem; }
  .figures { min-width: 100%; white-space: normal; }
  .length, .way, .load, .other-way { font-size: 0.68rem; }
}
