input { min-width: 0; width: 100%; appearance: textfield; font-variant-numeric: tabular-nums; }
input::-webkit-inner-spin-button { display: none; }
