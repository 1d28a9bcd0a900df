.overview { display: grid; gap: 1.1rem }
section { display: grid; gap: 0.5rem }
h2, p { margin: 0 }
h2 { font-size: 1.125rem }

.tally { display: grid; grid-template-columns: repeat(4, 1fr); margin: 0 }
.tally dt { font-size: 0.8125rem; color: var(--muted-foreground) }
.tally dd { margin: 0; font-size: 1.625rem; font-weight: 600; line-height: 1.2 }
.to-dig { color: var(--to-dig) }

.briefing {
  padding-inline-start: 0.75rem;
  border-inline-start: 3px solid var(--border);
  white-space: pre-line;
  overflow-wrap: anywhere;
}
.briefing, .outlook { color: var(--muted-foreground) }

/* The columns have room for the longest name. This has the buttons' font, so that `ch` is theirs. */
.holes {
  display: grid;
  grid-template-columns: repeat(auto-fill, minmax(max(6.75rem, var(--letters) * 1ch + 1rem), 1fr));
  gap: 0.4rem;
  font-weight: 600;
}
.under-way { margin: 0; padding: 0; list-style: none }
.holes:empty, .under-way:empty { display: none }
.holes button {
  padding-inline: 0.25rem;
  background: color-mix(in srgb, var(--to-dig) 11%, var(--card));
  font-weight: 600;
  color: var(--to-dig);
}
.holes button:has(small) { flex-direction: column; gap: 0; height: auto; line-height: 1.1 }
.holes small { color: inherit }
.unsent .holes button {
  background: color-mix(in srgb, var(--waiting) 25%, var(--card));
  color: var(--foreground);
}

form { display: grid; grid-template-columns: 1fr 1fr auto; gap: 0.5rem; align-items: end }
form button { align-self: end }
form :global(.form-error) { grid-column: 1 / -1 }
