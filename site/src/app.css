.masthead {
  display: flex;
  flex-wrap: wrap;
  align-items: center;
  justify-content: space-between;
  gap: 0.6rem 2rem;
  padding: 0.75rem max(1rem, (100% - var(--page-width)) / 2);
  border-bottom: 3px solid var(--gilt);
  background: var(--shopfront);
  color: #f6ecd4;
}

.sign { display: flex; align-items: center; gap: 0.7rem; margin: 0; line-height: 1.2; }
.sign :global(svg) { flex: none; width: 2rem; height: 2rem; color: var(--gilt); stroke-width: 1.4; }
.sign strong { display: block; font: 700 1.3rem/1.2 var(--font-heading); }

.sign small {
  color: var(--gilt);
  font-size: 0.7rem;
  letter-spacing: 0.16em;
  text-transform: uppercase;
}

.masthead :global([role="tablist"]) {
  margin-inline-start: auto;
  gap: 0.25rem;
  border: 0;
  box-shadow: none;
}

.masthead :global([role="tab"]) {
  padding: 0.4rem 1rem;
  border: 0;
  border-radius: 2rem;
  color: inherit;
  box-shadow: none;
}

.masthead :global([role="tab"][aria-selected="true"]) {
  background: var(--gilt);
  color: var(--shopfront);
}

.masthead :global(:focus-visible) { outline-color: white; }

.next-customer {
  color: var(--gilt);
  font-size: 0.85rem;
  text-decoration: underline;
  text-underline-offset: 3px;
}

/* customer/map.stet works out the map's width in the same way. */
main { width: min(var(--page-width), 100% - 2rem); margin: 0 auto; padding: 1.5rem 0 2rem; }

.nothing-linked {
  display: grid;
  justify-items: center;
  gap: 1rem;
  padding-block: 5rem;
  text-align: center;
}

.small-print {
  padding: 0 1rem 2rem;
  color: var(--muted-foreground);
  font-size: 0.85rem;
  text-align: center;
}

@media (width < 56rem) {
  .masthead { display: grid; grid-template-columns: minmax(0, 1fr) auto; column-gap: 0.5rem; }
  .sign strong { font-size: 1.05rem; }
  .masthead :global([role="tablist"]) { grid-area: 2 / 1 / 3 / 3; margin: 0; }
  .masthead :global([role="tab"]) { flex: auto; justify-content: center; padding-inline: 0.6rem; }
}

@media print {
  .masthead { --gilt: black; background: none; color: black; }
  .masthead :global([role="tablist"]), .next-customer { display: none; }
}
