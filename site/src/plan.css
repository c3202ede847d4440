.legend { display: flex; flex-wrap: wrap; gap: 0.2rem 1rem; margin: 0; padding: 0; font-size: 0.78rem; color: var(--muted-foreground); }
.legend li { display: flex; gap: 0.35rem; align-items: center; margin: 0; }
.legend li::before { content: ""; width: 0.8rem; height: 0.8rem; border-radius: 2px; print-color-adjust: exact; }
.key-knees::before { background: #e6c99b; box-shadow: inset 0 0 0 1px #d9b072, inset 0 0 0 2px white; }
.key-fixed::before { background: var(--fixed); outline: 1px solid #fff6; }
.key-traveling::before { background: var(--traveling); }
.legend .key-footprint::before { height: 0; border-top: 1.5px dashed; }
.legend .key-hinge::before { height: 3px; background: linear-gradient(90deg, var(--safe) 50%, var(--unsafe) 50%); }
.legend .key-collides::before { content: "×"; color: light-dark(var(--unsafe), #ff9c91); font: 700 1.3rem / 0.8rem var(--font-sans); }
