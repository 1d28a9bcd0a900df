.record {
  display: grid;
  grid-template-columns: repeat(auto-fill, minmax(min(18rem, 100%), 1fr));
  gap: 0.5rem;
  margin: 0;
  padding: 0;
  list-style: none;
}

li {
  display: grid;
  gap: 0.25rem;
  align-content: start;
  margin: 0;
  padding: 0.75rem;
  border: 1px solid var(--border);
  border-radius: var(--radius);
  background: var(--card);
}
li.waiting { border-color: var(--waiting) }
li:is(.replaced, .rejected, .struck_out) { background: none }
li:is(.replaced, .rejected, .struck_out) strong { font-weight: 400; text-decoration: line-through }
li strong { flex: 1 }
.actions { margin-top: 0.25rem }
.coordinates { display: grid; grid-template-columns: 1fr 1fr; gap: 0.5rem }

.offset { margin: 0 }
.note { margin: 0; white-space: pre-line }
.note, small { overflow-wrap: anywhere }
small { color: var(--muted-foreground) }
