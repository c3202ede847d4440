path { fill: none; stroke: var(--muted-foreground); stroke-width: 0.8px; vector-effect: non-scaling-stroke; }
text { fill: var(--foreground); }

/* label_room.stet leaves room for this. */
@media screen and (max-width: 36rem) {
  text { font-size: 1.5em; }
}
