.site {
  display: grid;
  gap: 0.3rem;
  padding: 0.75rem;
  border: 1px solid var(--border);
  border-radius: var(--radius);
  background: var(--card);
}
header { display: flex; gap: 0.5rem; align-items: center; justify-content: space-between }
h2 { margin: 0; font-size: 1.125rem }
p, ul { margin: 0; font-size: 0.875rem }
p:not(.warning), ul { color: var(--muted-foreground) }
ul { padding: 0; list-style: none }
button { font-size: inherit }
