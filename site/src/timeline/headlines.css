.cards {
  display: grid;
  grid-template-columns: repeat(auto-fit, minmax(13rem, 1fr));
  gap: 0.75rem;
  padding: 0;
  list-style: none;
}

.headline, .step {
  display: grid;
  align-content: start;
  gap: 0.1rem;
  margin: 0;
  padding: 0.75rem 1rem;
  border: 1px solid var(--border);
  border-radius: var(--radius);
  background: var(--card);
  color: inherit;
  text-decoration: none;
}

.headline:hover { border-color: var(--ring) }
.headline span { display: flex; align-items: center; justify-content: space-between; gap: 0.5rem }
strong { font-family: var(--font-heading); font-size: 1.6rem; line-height: 1.2 }
small { color: var(--muted-foreground) }

.step b { display: flex; align-items: center; gap: 0.5rem; margin-bottom: 0.2rem }
.done b { color: var(--sound) }

@media (width < 700px) {
  .cards { gap: 0.4rem }
  strong { font-size: 1.25rem }
  .headline { grid-template-columns: auto 1fr; align-items: baseline; column-gap: 0.6rem; padding-block: 0.5rem }
  .headline span { grid-column: 1 / -1 }
}
