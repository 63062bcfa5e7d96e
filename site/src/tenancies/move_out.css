ul { margin: 0; padding: 0; list-style: none }
.alert { max-width: none }

.total {
  display: flex;
  align-items: baseline;
  justify-content: space-between;
  gap: 1rem;
  max-width: none;
  margin: 0;
  padding-top: 0.75rem;
  border-top: 2px solid var(--foreground);
}

.total strong { font-family: var(--font-heading); font-size: 1.8rem }
