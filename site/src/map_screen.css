.field {
  display: grid;
  flex: 1 1 0;
  grid-template: minmax(0, 1fr) / minmax(0, 1fr) 25rem;
  min-height: 30rem;
  padding: 0;
}
.chart {
  display: grid;
  grid-template-rows: minmax(0, 1fr) auto;
  gap: 0.5rem;
  padding: 1rem 1.5rem 0.75rem;
}
.frame {
  position: relative;
  overflow: hidden;
  border: 1px solid var(--border);
  border-radius: var(--radius);
  background: var(--card);
}
/* Left to itself, the browser rounds one side down and shrinks the other to match. Zooming in on a
   long project would turn that sliver into a gap between each line and its label. */
.frame :global(svg.drawing) {
  width: min(100cqw, 100cqh * var(--paper-width) / var(--paper-height) + 0.02px);
  height: min(100cqh, 100cqw * var(--paper-height) / var(--paper-width) + 0.02px);
}
.chosen { fill: none; stroke: var(--foreground); stroke-width: 0.6; pointer-events: none }
.digger { pointer-events: none }
.digger circle { fill: var(--card); stroke: var(--to-dig); stroke-width: 0.7 }
.digger text {
  font-size: 3.2px;
  font-weight: 700;
  fill: var(--to-dig);
  text-anchor: middle;
  dominant-baseline: central;
}

aside { overflow-y: auto; padding: 1rem 1.5rem 1.5rem 0.25rem; outline: none }
.drafts > :global(*) { margin-top: 1rem; padding-top: 1rem; border-top: 1px solid var(--border) }

@media (max-width: 48rem) {
  .field { display: block; flex: none }
  .chart { padding: 0.75rem 1rem }
  .frame { height: min(92vw, 55dvh) }
  aside { overflow: visible; padding: 0.5rem 1rem 1.5rem }
}

/* A printout is the map alone, to take into the field. */
@media print {
  .field { display: block; flex: none }
  .frame { height: 15cm }
  aside, .frame :global(button) { display: none }
}
