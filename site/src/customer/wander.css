.crossroads {
  display: grid;
  grid-template-columns: 14.5rem minmax(0, 1fr);
  gap: 2.5rem;
  margin-top: 1.5rem;
}

.in-hand, .about, .where-next { display: grid; align-content: start; }
.in-hand { gap: 1.25rem; }
.about { gap: 0.35rem; }
.about h1 { font-size: 1.8rem; }
.about button { justify-self: start; height: auto; margin-top: 0.5rem; white-space: normal; }
.about .note { font-size: 1.1rem; }

.stand {
  padding-inline: 1.1rem;
  border-bottom: 12px solid var(--wood);
  box-shadow: 0 4px 0 color-mix(in srgb, var(--wood), black 30%);
}

.stand > :global(*) { animation: arrive 0.4s ease-out; }

.where-next { gap: 0.9rem; }
.where-next header { display: flex; flex-wrap: wrap; align-items: baseline; gap: 0.1rem 0.9rem; }
.where-next footer { display: flex; align-items: start; justify-content: space-between; gap: 1rem; }
.where-next footer button { flex: none; }

.next-books {
  display: grid;
  grid-template-columns: repeat(auto-fill, minmax(min(21rem, 100%), 1fr));
  gap: 0.8rem;
  margin: 0;
  padding: 0;
  outline: none;
  animation: arrive 0.4s ease-out;
}

.passed-over { color: var(--muted-foreground); font-size: 0.85rem; }

@media (width < 48rem) {
  .crossroads { grid-template-columns: minmax(0, 1fr); gap: 1.5rem; }
  .in-hand { grid-template-columns: 7.5rem minmax(0, 1fr); align-items: start; }
  .about h1 { font-size: 1.45rem; }
  .about .note { font-size: 1rem; }
  .stand { padding-inline: 0.5rem; border-bottom-width: 8px; }
}
