@import "stet/look";

@palette { color: #1f5f55; gray: warm }

:root {
  --font-heading: "Iowan Old Style", "Palatino Linotype", Palatino, Georgia, serif;
  --background: light-dark(#faf7f1, #171614);

  /* These are the colors of the grades. */
  --sound: light-dark(#2f7d6b, #6cc3ad);
  --middling: light-dark(#a98114, #dcb84e);
  --tired: light-dark(#b8472a, #f08d70);
}

/* Tenancies take these four colors in turn. What belongs to none of them is ochre or gray. */
.tenant-0 { --tone: light-dark(#3a63ad, #8fb2f5) }
.tenant-1 { --tone: light-dark(#7a4aa3, #c5a0e8) }
.tenant-2 { --tone: light-dark(#b03a58, #f291a8) }
.tenant-3 { --tone: light-dark(#17707f, #68c6d6) }
.unplaced { --tone: light-dark(#8f5f00, #e3b34f) }
.wear { --tone: var(--muted-foreground) }

/* A defect's window is drawn in the same way wherever it shows. */
.window-bar {
  height: 12px;
  box-sizing: border-box;
  border: 1.5px solid var(--tone);
  border-radius: 3px;
  background: var(--tone);
}

.unplaced .window-bar {
  background: repeating-linear-gradient(-45deg, var(--tone) 0 2px, var(--card) 2px 6px);
}

.wear .window-bar { background: color-mix(in oklab, var(--tone) 22%, var(--card)) }
.window-bar.no-start { border-left: 0; mask-image: linear-gradient(to right, transparent, #000 2.5rem) }

h1 { font-size: 2rem; letter-spacing: -0.01em; overflow-wrap: anywhere }
main > header > hgroup { flex: 1 1 20rem }

form > footer > .ghost { margin-inline-end: auto }

/* A sheet is a white panel, whose title is a heading and perhaps a key or some buttons. */
.sheet {
  padding: 1.1rem 1.4rem;
  border: 1px solid var(--border);
  border-radius: var(--radius);
  background: var(--card);
  --row-background: var(--card);
}

.sheet > .title {
  display: flex;
  flex-wrap: wrap;
  align-items: center;
  justify-content: space-between;
  gap: 0.4rem 1rem;
  margin-bottom: 0.75rem;
  break-after: avoid;
}

.sheet > .title h2 { margin: 0; font-family: var(--font-heading); font-size: 1.3rem }
.sheet > p { margin-block: 0 0.75rem }

/* A key says what a chart's colors mean. */
.key { display: flex; flex-wrap: wrap; gap: 0.2rem 1rem; margin: 0; padding: 0; font-size: 0.8rem }
.key li { display: flex; align-items: center; gap: 0.35rem; margin: 0; color: var(--muted-foreground) }
.key span { width: 0.9rem; height: 10px; border-radius: 2px; print-color-adjust: exact }

/* The warning of an unsaved change takes the top of the window, and all else starts below it. */
@media screen {
  .unsaved, .unsaved ~ .shell {
    --unsaved-height: 2.5rem;

    @media (width < 48rem) { --unsaved-height: 3.5rem }
    @media (width < 22rem) { --unsaved-height: 4.75rem }
  }

  .unsaved { height: var(--unsaved-height) }

  .unsaved ~ .shell {
    > header { top: var(--unsaved-height) }
    dialog { top: var(--unsaved-height); max-height: calc(100dvh - var(--unsaved-height) - 2rem) }
    main :is(a, button, input, select, [id]) { scroll-margin-top: calc(var(--unsaved-height) + 4rem) }
  }
}

.unsaved-warning {
  inset: 0 0 auto;
  align-items: center;
  justify-content: center;
  box-sizing: border-box;
  width: auto;
  max-width: none;
  height: var(--unsaved-height);
  margin: 0;
  padding-block: 0;
  border: 0;
  border-bottom: 2px solid var(--tired);
  border-radius: 0;
}

@media (width < 700px) {
  h1 { font-size: 1.6rem }
  .sheet { padding-inline: 0.9rem }
}

@media print {
  :root { --background: #fff }
  .screen-only, .shell > header { display: none }
  .sheet { padding-inline: 0; border: 0 }
}
