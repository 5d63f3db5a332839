.stars { display: block; width: var(--stars-width, 9rem); }
path { fill: currentColor; stroke: currentColor; stroke-width: 2; stroke-linejoin: round; opacity: 0.18; }
path.earned { color: #f0a92e; opacity: 1; }
