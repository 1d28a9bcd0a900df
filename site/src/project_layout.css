.project {
  display: flex;
  flex-direction: column;
  min-width: 0;
  min-height: calc(100dvh - var(--look-bars));
}

header {
  display: flex;
  flex-wrap: wrap;
  gap: 0 1rem;
  align-items: center;
  padding-inline: 1.5rem;
  border-bottom: 1px solid var(--border);
}
h1 { margin: 0; padding-block: 0.6rem; font-size: 1.375rem; overflow-wrap: anywhere }

nav { display: flex; align-self: stretch; margin-inline-start: auto; overflow-x: auto }
nav a {
  display: flex;
  gap: 0.35rem;
  align-items: center;
  padding: 0.6rem 0.9rem;
  border-bottom: 2px solid transparent;
  font-weight: 500;
  color: var(--muted-foreground);
  text-decoration: none;
}
nav a:hover, nav a[aria-current] { color: var(--foreground) }
nav a[aria-current] { border-color: var(--primary) }

@media (max-width: 48rem) {
  header { padding-inline: 1rem }
  h1 { padding-bottom: 0; font-size: 1.125rem }
  nav { flex-basis: 100% }
  nav a { flex: 1; justify-content: center; padding-inline: 0.4rem }
}

@media print {
  nav { display: none }
}
