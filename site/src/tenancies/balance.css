.balance {
  display: grid;
  grid-template-columns: 1fr;
  gap: 0.2rem;
  margin: 0;
  padding-top: 0.75rem;
  border-top: 2px solid var(--foreground);
  break-inside: avoid;
}

.balance > div { display: flex; align-items: baseline; justify-content: space-between; gap: 1rem }
dt, dd { margin: 0; color: inherit; font: inherit }
dd { font-variant-numeric: tabular-nums }
.balance > :last-child { font-weight: 600 }
.balance > :last-child dd { font-family: var(--font-heading); font-size: 1.8rem }

/* A sticky line can't leave its parent's box, so here the lines are rows of the form itself. */
.pinned { display: contents }
.pinned > :first-child { padding-top: 0.75rem; border-top: 2px solid var(--foreground) }
.pinned > :not(:first-child) { margin-top: -0.7rem }

/* The offset is the dialog's padding, through which the fields would otherwise show. */
.pinned > :last-child {
  position: sticky;
  bottom: -1.5rem;
  padding-block: 0.4rem;
  border-top: 1px solid var(--border);
  background: var(--popover);
  box-shadow: -4px 0 var(--popover), 4px 0 var(--popover);
}

@media (width < 700px) {
  .pinned > :last-child dd { font-size: 1.4rem }
}
