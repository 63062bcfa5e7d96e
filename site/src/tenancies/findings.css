.charge, .uncharged {
  display: grid;
  grid-template-columns: 1fr auto;
  align-items: center;
  gap: 0.5rem 2rem;
  margin: 0;
  padding: 0.75rem 0;
  border-top: 1px solid var(--border);
  break-inside: avoid;
}

.charge { grid-template-columns: 1fr minmax(0, 21rem) 6.5rem }
.heading { display: flex; flex-wrap: wrap; align-items: center; gap: 0 0.6rem }
h3 { margin: 0; font-size: 1rem; overflow-wrap: anywhere }
p { margin: 0.15rem 0 0; font-size: 0.92rem }
.amount { font-size: 1.1rem; font-variant-numeric: tabular-nums; text-align: end }

.value { display: grid; gap: 0.3rem }
.bar { display: flex; height: 10px; overflow: hidden; border-radius: 3px }
.bar span { flex-basis: 0 }
.bar, .key { print-color-adjust: exact }
.used { background: var(--accent) }
.others { background: var(--muted-foreground) }
.this { background: var(--tired) }
.left { background: var(--sound) }

.key { display: flex; flex-wrap: wrap; gap: 0.2rem 1rem; margin: 0; padding: 0; font-size: 0.8rem }
.key li { display: flex; align-items: center; gap: 0.35rem; margin: 0; color: var(--muted-foreground) }
.key span { width: 0.9rem; height: 10px; border-radius: 2px }

@media (width < 900px) {
  .charge, .uncharged { grid-template-columns: 1fr auto; align-items: start; column-gap: 1rem }
  .value { grid-area: 2 / 1 }
}
