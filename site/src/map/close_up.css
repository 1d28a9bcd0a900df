figure { margin: 0 0 0.4rem }
svg { display: block; width: 100%; border-radius: var(--radius) }
.chosen { fill: none; stroke: var(--foreground); stroke-width: 0.4 }
figcaption { margin-top: 0.25rem; font-size: 0.8125rem; color: var(--muted-foreground) }
