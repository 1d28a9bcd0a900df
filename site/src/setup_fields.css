.setup {
  display: grid;
  grid-template-columns: minmax(0, 26rem) minmax(0, 1fr);
  gap: 2rem;
  align-items: start;
}
h3, p { margin: 0 }
h3 { margin-top: 0.5rem }
h3 + p { margin-top: -0.6rem }

.grid-fields { display: grid; grid-template-columns: repeat(3, minmax(0, 1fr)); gap: 0.5rem }

.corners { display: grid; gap: 0.4rem; margin: 0; padding: 0; list-style: none }
.corners li {
  display: grid;
  grid-template-columns: 1.25rem minmax(0, 1fr) minmax(0, 1fr) auto auto;
  gap: 0.4rem;
  align-items: center;
  margin: 0;
}
.corners .input { flex-wrap: wrap }
.corners input { flex: 1; width: 0 }
.corners .input :global(.field-error) { flex-basis: 100% }

figure {
  position: sticky;
  top: 4.5rem;
  margin: 0;
  padding: 0.75rem;
  border: 1px solid var(--border);
  border-radius: var(--radius);
  background: var(--card);
}
figure :global(svg) { width: 100%; max-height: 65dvh }
figcaption { text-align: center; color: var(--muted-foreground) }

.corner circle { fill: var(--ink) }
.corner text {
  font-size: 1.1px;
  font-weight: 600;
  fill: var(--card);
  text-anchor: middle;
  dominant-baseline: central;
}

@media (max-width: 48rem) {
  .setup { grid-template-columns: minmax(0, 1fr) }
  figure { position: static }
}
