.facts { display: flex; flex-wrap: wrap; gap: 0.5rem 2.5rem; margin: 0 0 1rem }
dt { color: var(--muted-foreground); font-size: 0.85rem; font-weight: inherit }
dd { margin: 0; font-weight: 600; overflow-wrap: anywhere }

ul { margin: 0; padding: 0; list-style: none }

li {
  display: grid;
  grid-template-columns: 1fr 8rem 7rem;
  align-items: start;
  gap: 0.4rem 1rem;
  margin: 0;
  padding: 0.75rem 0;
  border-top: 1px solid var(--border);
  break-inside: avoid;
}

.deduction { grid-template-columns: 1fr auto }
.heading { display: flex; flex-wrap: wrap; align-items: baseline; gap: 0 0.6rem }
h3 { margin: 0; font-size: 1rem; overflow-wrap: anywhere }
p { margin: 0.15rem 0 0; font-size: 0.92rem; overflow-wrap: anywhere }
.note { font-style: italic }
.figure { display: grid; font-variant-numeric: tabular-nums; text-align: end }

@media screen and (width < 700px) {
  .agreed { grid-template-columns: 1fr 7rem }
  .agreed > :first-child { grid-column: 1 / -1 }
}
