.charge, .uncharged {
  display: grid;
  grid-template-columns: 1fr auto;
  align-items: center;
  gap: 0.5rem 2rem;
  margin: 0;
  padding: 0.75rem 0;
  border-top: 1px solid var(--border);
  break-inside: avoid;
}

.charge { grid-template-columns: 3fr 2fr 6.5rem }
.heading { display: flex; flex-wrap: wrap; align-items: center; gap: 0 0.6rem }
h3 { margin: 0; font-size: 1rem; overflow-wrap: anywhere }
p { margin: 0.15rem 0 0; font-size: 0.92rem }
.amount { font-size: 1.1rem; font-variant-numeric: tabular-nums; text-align: end }

.value { display: grid; gap: 0.3rem }
.bar { display: flex; height: 10px; overflow: hidden; border-radius: 3px; print-color-adjust: exact }
.bar span { flex-basis: 0 }
.used { background: var(--accent) }
.others { background: var(--muted-foreground) }
.this { background: var(--tired) }
.left { background: var(--sound) }

@media screen and (width < 900px) {
  .charge, .uncharged { grid-template-columns: 1fr auto; align-items: start; column-gap: 1rem }
  .value { grid-area: 2 / 1 }
}
