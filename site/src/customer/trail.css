.trail {
  display: grid;
  grid-template-columns: auto minmax(0, 1fr) auto;
  align-items: center;
  gap: 0.4rem 1.25rem;
  padding-bottom: 1rem;
  border-bottom: 1px solid var(--border);
}

ol { display: flex; flex-wrap: wrap; row-gap: 0.5rem; margin: 0; padding: 0; }
li { display: flex; align-items: center; margin: 0; animation: arrive 0.4s ease-out; }

.thread {
  margin: 0 0.6rem 1.1rem;
  padding-inline: 0.3rem;
  border-bottom: 2px dotted;
  color: var(--ribbon);
  font-size: 0.75rem;
  white-space: nowrap;
}

.stop { display: flex; align-items: center; gap: 0.5rem; padding: 0; text-align: start; }
.stop:hover .name { text-decoration: underline; }
.stop[aria-current] .name { font-weight: 700; text-decoration: none; }
.thumb { flex: none; width: 1.9rem; }

.name {
  max-width: 8rem;
  font: 0.95rem/1.15 var(--font-heading);
  white-space: normal;
  overflow-wrap: anywhere;
}

@media (width < 48rem) {
  .trail { grid-template-columns: minmax(0, 1fr) auto; }
  ol { grid-area: 2 / 1 / 3 / 3; }
}
