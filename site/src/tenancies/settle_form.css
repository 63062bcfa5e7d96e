.entry {
  display: grid;
  grid-template-columns: minmax(0, 1fr) 8rem;
  gap: 0.4rem 0.75rem;
  padding-top: 0.75rem;
  border-top: 1px solid var(--border);
}

.entry > p {
  display: flex;
  flex-wrap: wrap;
  grid-column: 1 / -1;
  align-items: baseline;
  justify-content: space-between;
  gap: 0 0.6rem;
  margin: 0;
  overflow-wrap: anywhere;
}

.entry > p > small { flex-basis: 100% }
.add { align-self: start; justify-self: start }
[role="status"] { display: contents }

/* Whatever takes the focus is scrolled clear of the balance's pinned line. */
input, button, .entry :global(input) { scroll-margin-bottom: 6rem }
