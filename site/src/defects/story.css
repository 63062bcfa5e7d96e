.story {
  display: grid;
  align-content: start;
  gap: 0.6rem;
  margin: 0;
  padding: 0.9rem 1rem;
  border: 1px solid var(--border);
  border-radius: var(--radius);
  background: color-mix(in oklab, var(--tone) 5%, var(--card));
  scroll-margin-top: 5rem;
}

.heading { display: flex; flex-wrap: wrap; align-items: baseline; gap: 0 0.6rem }
h3 { margin: 0; font-size: 1rem; overflow-wrap: anywhere }
p { margin: 0; font-size: 0.92rem }
.failed-repair { display: flex; flex-wrap: wrap; gap: 0 0.6rem }
.outcome { margin-inline-start: auto; color: var(--tone); font-size: 0.85rem }

.bracket { display: flex; align-items: center; gap: 0.75rem }
.bracket-end { display: grid }
.bracket-end:last-child { text-align: end }
.window-bar { flex: 1 }
