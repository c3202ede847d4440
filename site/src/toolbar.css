@media (max-width: 36rem) {
  .toolbar { flex: 1 0 100%; gap: 0; justify-content: space-between; }
  .toolbar :global(button.ghost) { padding-inline: 0.4rem; }
}
