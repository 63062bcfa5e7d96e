.balance {
  display: grid;
  grid-template-columns: 1fr;
  gap: 0.2rem;
  margin: 0;
  padding-top: 0.75rem;
  border-top: 2px solid var(--foreground);
  break-inside: avoid;
}

.balance > div { display: flex; align-items: baseline; justify-content: space-between; gap: 1rem }
dt, dd { margin: 0; color: inherit; font: inherit }
dd { font-variant-numeric: tabular-nums }
.balance > :last-child { font-weight: 600 }
.balance > :last-child dd { font-family: var(--font-heading); font-size: 1.8rem }
