.planner { display: grid; grid-template: "head head" auto "side main" minmax(0, 1fr) / 21.5rem minmax(0, 1fr); height: 100dvh; }

.masthead {
  grid-area: head;
  display: flex;
  flex-wrap: wrap;
  gap: 0.5rem 1rem;
  align-items: center;
  justify-content: space-between;
  padding: 0.6rem 1.25rem;
  border-bottom: 1px solid var(--border);
  background: var(--card);
}
h1 { margin: 0; font-size: 1.35rem; }
h1 em { font-weight: 400; color: var(--primary-text); }

aside { grid-area: side; position: relative; overflow-y: auto; border-right: 1px solid var(--border); background: var(--card); }
main { grid-area: main; overflow-y: auto; grid-auto-rows: max-content; display: grid; grid-template-columns: minmax(0, 1fr); gap: 0.7rem; align-content: start; padding: 0.9rem 1.25rem 2rem; }

.summary { display: grid; grid-template-columns: 14rem 1fr; gap: 0.5rem 1rem; align-items: center; }
.summary h2 { margin: 0; font: 700 1.9rem var(--font-heading); white-space: nowrap; }

.length-panel { display: grid; grid-template-columns: minmax(0, 1fr); gap: 0.8rem; margin: 0; padding: 0; }

@media (max-width: 56rem) {
  .planner { display: block; height: auto; }
  .masthead, main { padding-inline: 0.75rem; }
  .summary { grid-template-columns: 1fr; }
}

@media print {
  .planner { display: block; height: auto; }
  .masthead, main, aside { display: none; }
}
