input { min-width: 0; width: 100%; font-variant-numeric: tabular-nums; }
