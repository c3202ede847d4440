.ways { display: grid; grid-template-columns: repeat(auto-fit, minmax(9.5rem, 1fr)); gap: 0.4rem; margin: 0; padding: 0; list-style: none; }
div.ways { padding: 0.3rem 0.6rem 0.5rem; }

.ways > * { display: block; margin: 0; padding: 0.25rem 0.3rem; border: 1px solid var(--border); border-radius: var(--radius); font-size: 0.78rem; line-height: 1.3; text-align: center; }
.ways > [aria-pressed=true], .ways > [aria-current=true] { border-color: var(--primary); outline: 1px solid var(--primary); }

.name { font-weight: 600; }
.tips, .falls { color: var(--tone-text); font-weight: 700; }
