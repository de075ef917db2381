.next-book {
  position: relative;
  display: grid;
  grid-template-columns: 5.75rem minmax(0, 1fr);
  gap: 1rem;
  padding: 0.85rem;
  border: 1px solid var(--border);
  border-radius: 0.6rem;
  background: var(--card);
  transition: border-color 0.15s, box-shadow 0.15s;
}

.next-book:has(.go:hover, .go:focus-visible) {
  border-color: var(--primary-text);
  box-shadow: 0 6px 16px -8px #0006;
}

/* The title's button covers the whole card. */
.go {
  position: static;
  min-height: 0;
  padding: 0;
  font: inherit;
  text-align: start;
  white-space: normal;
}

.go::after { content: ""; position: absolute; inset: 0; }

.corner { position: absolute; top: 0.45rem; right: 0.45rem; }

.words { display: flex; flex-direction: column; gap: 0.2rem; }
h3 { padding-inline-end: 1.75rem; font-size: 1.15rem; }
.byline, .echoes { color: var(--muted-foreground); font-size: 0.8rem; line-height: 1.35; }

.support {
  display: flex;
  flex-wrap: wrap;
  justify-content: space-between;
  gap: 0 0.75rem;
  margin-top: auto;
  padding-top: 0.25rem;
}

.readers { color: var(--primary-text); font-size: 0.9rem; }

@media (width < 48rem) {
  .next-book { grid-template-columns: 4.5rem minmax(0, 1fr); }
}
