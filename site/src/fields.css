input { min-width: 0; width: 100%; font-variant-numeric: tabular-nums; }

/* There has to be room for "≈156 15/16". */
.fractions { gap: 0.1rem; padding-inline: 0.35rem; }
.fractions input { padding-inline: 0; }
