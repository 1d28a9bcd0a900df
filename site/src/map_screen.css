.field {
  display: grid;
  flex: 1 1 0;
  grid-template: minmax(0, 1fr) / minmax(0, 1fr) 25rem;
  min-height: 30rem;
  padding: 0;
}
.chart {
  display: grid;
  grid-template-rows: minmax(0, 1fr) auto;
  gap: 0.5rem;
  padding: 1rem 1.5rem 0.75rem;
}
.chosen { fill: none; stroke: var(--foreground); stroke-width: 0.6; pointer-events: none }
.digger { pointer-events: none }
.digger circle { fill: var(--card); stroke: var(--to-dig); stroke-width: 0.7 }
.digger text {
  font-size: 3.2px;
  font-weight: 700;
  fill: var(--to-dig);
  text-anchor: middle;
  dominant-baseline: central;
}

aside { overflow-y: auto; padding: 1rem 1.5rem 1.5rem 0.25rem; outline: none }
.drafts > :global(*) { margin-top: 1rem; padding-top: 1rem; border-top: 1px solid var(--border) }

@media (max-width: 48rem) {
  .field { display: block; flex: none }
  .chart { padding: 0.75rem 1rem }
  .chart > :global(.frame) { height: min(92vw, 55dvh) }
  aside { overflow: visible; padding: 0.5rem 1rem 1.5rem }
}

/* A printout is the map alone, to take into the field. */
@media print {
  .field { display: block; flex: none }
  .chart > :global(.frame) { height: 15cm }
  aside, .chart :global(button) { display: none }
}
