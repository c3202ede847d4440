.leaves-go { grid-column: 1 / -1; display: flex; flex-wrap: wrap; gap: 0.15rem 0.5rem; align-items: center; justify-content: space-between; margin-top: 0.2rem; font-size: var(--font-size); }
.leaves-go span { font-size: 0.85rem; }
.leaves-go small { flex-basis: 100%; }
