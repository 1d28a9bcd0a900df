.field { display: grid; flex: 1 1 0; grid-template: minmax(0, 1fr) / minmax(0, 1fr) 25rem; min-height: 30rem; padding: 0 }
.chart { display: grid; grid-template-rows: minmax(0, 1fr) auto; gap: 0.5rem; padding: 1rem 1.5rem 0.75rem }
.frame { position: relative; overflow: hidden; border: 1px solid var(--border); border-radius: var(--radius); background: var(--card) }
