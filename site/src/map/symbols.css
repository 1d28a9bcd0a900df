.finds { fill: var(--finds) }
.hollow { fill: var(--card); stroke: var(--ink); stroke-width: 0.4 }
.undiggable { stroke: var(--ink); stroke-width: 0.8; stroke-linecap: round }
.next { fill: var(--to-dig) }
.offset { fill: var(--to-dig); stroke: var(--to-dig); stroke-width: 0.4; stroke-linejoin: round }
.obstacle { stroke: var(--card); stroke-width: 0.7; stroke-linecap: round }
.later { fill: none; stroke: var(--to-dig); stroke-width: 0.3; stroke-dasharray: 0.8 0.55 }
.undug { fill: var(--ink); opacity: 0.35 }

/* The pale edge sets it off from an outline that runs under it. */
.pointer { fill: var(--ink); stroke: var(--card); stroke-width: 0.3; stroke-linejoin: round }

.waiting circle { fill: var(--waiting); stroke: var(--card); stroke-width: 0.3 }
.waiting path { stroke: #2b2100; stroke-width: 0.5; stroke-linecap: round }

.edge { fill: none; stroke-width: 0.6; stroke-linecap: round }
.edge.closed { stroke: var(--closed) }
.edge.to_dig { stroke: var(--to-dig); stroke-dasharray: 1.3 1.3 }
.edge.blocked { stroke: var(--blocked); stroke-width: 0.9; stroke-dasharray: 0.01 1.4 }

.swatch { flex: none; width: 1.1em; height: 1.1em }
.swatch.pointing { width: 1.5em }
.swatch.line { width: 2.2em }

.legend {
  display: flex;
  flex-wrap: wrap;
  gap: 0.25rem 1rem;
  margin: 0;
  padding: 0;
  font-size: 0.8125rem;
  color: var(--muted-foreground);
  list-style: none;
}
.legend li { display: flex; gap: 0.35rem; align-items: center; margin: 0 }
