.stars { display: inline-flex; gap: 0.1em; color: rgb(255 244 222 / 0.35) }

.stars span { display: flex }
.stars :global(svg) { width: 1em; height: 1em }

.earned { color: var(--gold) }
.earned :global(svg) { fill: currentColor }
