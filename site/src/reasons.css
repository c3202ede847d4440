.reasons { display: grid; grid-template-columns: repeat(auto-fit, minmax(17rem, 1fr)); gap: 0.8rem; }
section { padding: 0.8rem 1rem; border: 1px solid var(--border); border-radius: var(--radius); background: var(--card); }
h3 { margin: 0; font: 700 1.05rem var(--font-heading); }
p { margin: 0.3rem 0 0.5rem; }
ul { margin: 0; padding-inline-start: 1.1rem; color: var(--muted-foreground); }
