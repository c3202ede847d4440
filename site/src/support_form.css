.support { display: grid; gap: 0.5rem; padding: 0.35rem 0.65rem 0.7rem; border: 1px solid var(--border); border-radius: var(--radius); }

/* No size of a leg or a pedestal is longer than "≈77 15/16". */
.support { --longest-size: 8.4ch; }

.support header { display: flex; align-items: center; }

h3 { display: flex; flex: 1; gap: 0.45rem; align-items: center; margin: 0; font-size: 0.9rem; }
h3::before { content: ""; width: 0.7rem; height: 0.7rem; border-radius: 2px; background: var(--fixed); outline: 1px solid #fff6; }
h3.travels::before { background: var(--traveling); }

.choices { display: flex; flex-wrap: wrap; gap: 0.2rem 1rem; }
.choices:empty { display: none; }
.choices label { font-size: 0.85rem; }
