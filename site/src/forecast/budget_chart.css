figure { margin-inline: 0 }
figcaption { color: var(--foreground) }

ol {
  display: grid;
  grid-auto-columns: minmax(5.5rem, 1fr);
  grid-auto-flow: column;
  gap: 0.5rem;
  margin: 0;
  padding: 0;
  overflow-x: auto;
  list-style: none;
  print-color-adjust: exact;
}

li { display: flex; flex-direction: column; justify-content: end; margin: 0; text-align: center }
strong { padding-bottom: 0.25rem; font-size: 0.9rem }
small { padding-top: 0.3rem; border-top: 1px solid var(--muted-foreground); font-size: 0.9rem }

a {
  display: grid;
  box-sizing: border-box;
  container-type: size;
  place-items: center;
  overflow: hidden;
  border-top: 2px solid var(--card);
  border-radius: 3px;
  background: var(--sound);
  color: var(--card);
  font-size: 0.75rem;
  line-height: 1.15;
  text-decoration: none;
}

a.now { background: var(--tired) }
a:hover { filter: brightness(1.12) }
span { max-width: 94cqw }

/* A name takes two lines, then one, and then none, as its block gets shorter. */
@container (height < 2rem) { span { overflow: hidden; text-overflow: ellipsis; white-space: nowrap } }
@container (height < 0.9rem) { span { display: none } }
