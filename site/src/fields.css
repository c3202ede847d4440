input { min-width: 0; width: 100%; font-variant-numeric: tabular-nums; }

/* A .field-grid leaves room for this much around a field's text. */
.input { gap: 0.1rem; padding-inline: 0.35rem; }
.input > * { margin-inline: 0; padding-inline: 0; }
