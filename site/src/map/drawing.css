/* A site's name may be wider than a narrow project and its margins. */
.drawing {
  display: block;
  overflow: visible;
  width: auto;
  max-width: 100%;
  height: auto;
  user-select: none;
}
.thumbnail { display: block; width: 100%; height: 11rem }

.limits {
  fill: var(--ground);
  stroke: var(--ink);
  stroke-opacity: 0.55;
  stroke-dasharray: 12 4 2 4;
  stroke-linejoin: round;
  vector-effect: non-scaling-stroke;
}
/* A frame's zoom enlarges even a non-scaling stroke, so there lines are sized by the holes. */
.drawing .limits { stroke-width: 0.25; stroke-dasharray: 3 1 0.5 1; vector-effect: none }

.area { fill: var(--finds); fill-opacity: 0.16; fill-rule: evenodd }

.hole:focus { outline: none }
.target { fill: transparent }
@media (hover: hover) {
  .hole:hover .target { fill: var(--ink); fill-opacity: 0.08; cursor: pointer }
}

.count {
  font-size: 2.7px;
  font-weight: 700;
  fill: var(--card);
  text-anchor: middle;
  dominant-baseline: central;
}
.count.long { font-size: 1.8px }

.margins text { fill: var(--muted-foreground); text-anchor: middle }
.margins path { fill: none; stroke: var(--muted-foreground) }
.margins :is(.scale, .north) { text-anchor: start }

@media screen and (max-width: 48rem) {
  .margins text { font-size: 1.45em }
}
