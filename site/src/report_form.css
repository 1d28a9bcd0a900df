form { gap: 0.75rem }
fieldset { margin: 0; padding: 0; border: 0 }

.outcomes { display: grid; grid-template-columns: repeat(3, 1fr); gap: 0.5rem }
.outcomes label {
  position: relative;
  display: flex;
  flex-direction: column;
  gap: 0.2rem;
  align-items: center;
  padding: 0.7rem 0.25rem;
  border: 2px solid var(--border);
  border-radius: var(--radius);
  background: var(--card);
  font-size: 1rem;
  font-weight: 600;
}
.outcomes label:has(:checked) {
  border-color: var(--primary);
  background: color-mix(in srgb, var(--primary) 12%, var(--card));
}
.outcomes label:has(:focus-visible) { outline: 2px solid var(--ring); outline-offset: 2px }

/* The radio button is unseen, and covers its whole tile. */
.outcomes input {
  position: absolute;
  inset: 0;
  width: 100%;
  height: 100%;
  margin: 0;
  opacity: 0;
  cursor: pointer;
}

label:has(> [type=checkbox]) { padding-block: 0.6rem }
.measures { display: grid; grid-template-columns: 1fr 1fr; gap: 0.5rem }
textarea { min-height: 2.5rem }
button.primary { width: 100%; min-height: 2.75rem }
