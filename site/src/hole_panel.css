.hole-panel { display: grid; gap: 0.9rem; align-content: start }

header { display: flex; align-items: center; justify-content: space-between }
h2 { margin: 0; font: 700 1.5rem var(--font-sans); outline: none }
.why { margin: -0.5rem 0 0; color: var(--muted-foreground) }
p.who { margin: 0 }
.who { font-weight: 500; color: var(--to-dig); outline: none }

.sides {
  display: grid;
  grid-template-columns: auto 1fr;
  gap: 0.2rem 1rem;
  align-items: baseline;
  margin: 0;
}
.sides dt { text-transform: capitalize; color: var(--muted-foreground) }
.sides dd { margin: 0; font-weight: 500 }
.closed { color: var(--closed) }
.to_dig { color: var(--to-dig) }
.blocked { color: var(--blocked) }

/* On a phone the panel rises from the bottom, and leaves the top of the map in sight. */
@media screen and (max-width: 48rem) {
  .hole-panel {
    position: fixed;
    inset: auto 0 0;
    z-index: 50;
    max-height: 72dvh;
    overflow-y: auto;
    padding: 0.75rem 1rem 1rem;
    border-top: 1px solid var(--border);
    border-radius: 1rem 1rem 0 0;
    background: var(--background);
    box-shadow: 0 -0.5rem 2rem rgb(0 0 0 / 0.2);
  }
}
