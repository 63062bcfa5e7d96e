.scroller {
  overflow-x: auto;
  border: 1px solid var(--border);
  border-radius: var(--radius);
  background: var(--card);
}

.chart {
  --band-heads: 2.3rem;
  position: relative;
  min-width: calc(24rem + var(--stops) * 3rem);
  padding: var(--band-heads) 0 0.75rem;
  print-color-adjust: exact;
}

.chart.has-settlement { --band-heads: 4.4rem }

.line {
  position: relative;
  display: grid;
  grid-template-columns: 15.5rem 1fr 8.5rem;
  align-items: center;
  min-height: 1.85rem;
}

.name {
  position: sticky;
  left: 0;
  z-index: 2;
  align-self: stretch;
  align-content: center;
  padding: 0 0.5rem 0 1rem;
  overflow: hidden;
  background: var(--card);
  color: inherit;
  text-decoration: none;
  text-overflow: ellipsis;
  white-space: nowrap;
}

.lane { position: relative; grid-column: 2; align-self: stretch }
.lane > * { position: absolute }
.point { top: 50%; display: grid; place-items: center; translate: -50% -50% }

.outcome {
  padding: 0 0.75rem;
  overflow: hidden;
  font-size: 0.8rem;
  text-overflow: ellipsis;
  white-space: nowrap;
}

.backdrop { position: absolute; inset: 0 }

.band {
  inset-block: 0;
  box-sizing: border-box;
  border-top: 3px solid var(--tone);
  background: color-mix(in oklab, var(--tone) 9%, transparent);
  color: var(--tone);
  font-size: 0.85rem;
  text-align: center;
}

.band > * {
  display: block;
  padding: 0.45rem 0.25rem;
  overflow: hidden;
  color: inherit;
  font-weight: 600;
  text-decoration: none;
  text-overflow: ellipsis;
  white-space: nowrap;
}

.band > :not(:only-child) { padding-bottom: 0 }
.band > small { padding-top: 0; font-weight: 400; line-height: 1.3 }

.dates { min-height: 2.6rem; border-bottom: 1px solid var(--border); font-size: 0.8rem }
.dates .point { color: inherit; line-height: 1.2; text-decoration: none }
.dates .name { box-shadow: 0 calc(-1 * var(--band-heads)) 0 var(--card) }
.same-year small { visibility: hidden }
.dates small { color: var(--muted-foreground); font-size: 0.7rem }

.room { min-height: 2.3rem }
.room .name { align-content: end; margin: 0; font-size: 1.02rem }

.fitting .name { font-weight: 500 }
.life { top: 50%; border-top: 1px solid color-mix(in oklab, var(--foreground) 20%, transparent) }

.replaced, .repaired { padding: 2px; border-radius: 50%; font-size: 0.62rem }
.replaced { background: var(--foreground); color: var(--card) }
.repaired { background: var(--tone); color: var(--card) }

.defect { min-height: 1.45rem }
.defect .name { padding-left: 1.75rem; color: var(--muted-foreground); font-size: 0.82rem }
.defect .outcome { color: var(--tone); font-weight: 600 }
.tail { top: calc(50% - 1px); border-top: 2px dotted var(--tone); opacity: 0.55 }
.window-bar { top: calc(50% - 6px) }

.legend {
  display: flex;
  flex-wrap: wrap;
  gap: 0.35rem 1.1rem;
  padding: 0;
  color: var(--muted-foreground);
  font-size: 0.8rem;
  list-style: none;
}

.legend li { display: flex; align-items: center; gap: 0.4rem; margin: 0 }
.legend .window-bar { width: 1.6rem }
a:hover { text-decoration: underline }

/* On a narrow screen, each name sits above its lane, so that the lane has the whole width. */
@media (width < 960px) {
  .chart { min-width: calc(var(--stops) * 1.8rem) }
  .line { grid-template-columns: minmax(0, max-content) 1fr }
  .lane { grid-area: 2 / 1 / 3 / 3; min-height: 1.3rem }
  .backdrop .lane, .dates .lane { grid-row: 1 }
  .name, .defect .name { padding-left: 0.6rem; background: none }
  .outcome { position: sticky; right: 0; grid-area: 1 / 2; justify-self: end }
  .fitting { margin-top: 0.3rem }
  .replaced { top: -0.15rem }
  .dates { min-height: 1.5rem }
  .dates > .name, .dates > .outcome, .dates .point span, .dates .same-year { display: none }
}
