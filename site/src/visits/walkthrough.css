.note { white-space: pre-line }
.room h2 { margin-block: 0 0.5rem; font-size: 1.15rem }

.room ul {
  margin: 0;
  padding: 0;
  border: 1px solid var(--border);
  border-radius: var(--radius);
  background: var(--card);
  list-style: none;
}

.progress-bar {
  position: sticky;
  bottom: 0.75rem;
  display: flex;
  align-items: center;
  gap: 1rem;
  padding: 0.6rem 1rem;
  border: 1px solid var(--border);
  border-radius: var(--radius);
  background: var(--popover);
  box-shadow: 0 4px 18px rgb(0 0 0 / 0.12);
}

.progress-bar progress { width: 8rem }
.progress-bar p { flex: 1; max-width: none; margin: 0 }

@media (width < 700px) {
  .progress-bar { position: static }
  .progress-bar progress { display: none }
}
