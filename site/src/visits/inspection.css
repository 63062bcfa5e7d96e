li {
  display: grid;
  grid-template-columns: minmax(10rem, 1fr) minmax(0, 42rem);
  gap: 0.5rem 1rem;
  margin: 0;
  padding: 0.75rem 1rem;
}

li + li { border-top: 1px solid var(--border) }
.name { display: grid; align-content: start; overflow-wrap: anywhere }

.grades { display: grid; grid-template-columns: repeat(5, 1fr) 1.4fr; gap: 0.3rem; align-self: center }

.grades button {
  padding-inline: 0.3rem;
  border: 1px solid var(--border);
  background: none;
  color: var(--muted-foreground);
}

.grades button:hover { background: var(--secondary) }

.grades [aria-pressed="true"], .grades [aria-pressed="true"]:hover {
  border-color: var(--ring);
  background: var(--selected);
  box-shadow: 0 0 0 1px var(--ring);
  color: var(--foreground);
}

.grades .skipped[aria-pressed="true"] {
  border: 1px dashed var(--warning);
  background: var(--warning-soft);
  box-shadow: none;
}

@media (width < 900px) { li { grid-template-columns: 1fr } }
@media (width < 620px) { .grades { grid-template-columns: repeat(3, 1fr) } }
