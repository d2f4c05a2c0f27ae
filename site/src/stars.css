.stars { display: inline-flex; gap: 0.1em; color: #7d6350 }
.stars :global(svg) { width: 1em; height: 1em }
.earned { color: #ffcd62 }
.earned :global(svg) { fill: currentColor }
