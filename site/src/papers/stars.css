.stars { display: inline-flex; gap: 0.1em; color: #b9aa86; }
.stars :global(svg) { width: 1.1em; height: 1.1em; stroke-width: 1.3; }
.earned :global(svg) { color: #a06d14; fill: var(--gold); }
