.cards {
  display: grid;
  grid-template-columns: repeat(auto-fill, minmax(min(17rem, 100%), 1fr));
  gap: 1rem;
  padding: 0;
  list-style: none;
}

.card { position: relative; display: flex; flex-direction: column; gap: 0.35rem; margin: 0 }
.card:hover { border-color: var(--primary) }
.card h2 { margin: 0; font-size: 1.125rem; overflow-wrap: anywhere }
.card p { margin: 0 }

/* The name's link covers the whole card. */
.card a { color: inherit; text-decoration: none }
.card a::after { content: ""; position: absolute; inset: 0 }
