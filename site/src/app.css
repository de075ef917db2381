.masthead {
  display: flex;
  flex-wrap: wrap;
  align-items: center;
  justify-content: space-between;
  gap: 0.6rem 2rem;
  padding: 0.75rem max(1rem, (100% - var(--page-width)) / 2);
  border-bottom: 3px solid var(--gilt);
  background: var(--shopfront);
  color: #f6ecd4;
}

.sign { display: flex; align-items: center; gap: 0.7rem; margin: 0; line-height: 1.2; }
.sign :global(svg) { flex: none; width: 2rem; height: 2rem; color: var(--gilt); stroke-width: 1.4; }
.sign strong { display: block; font: 700 1.3rem/1.2 var(--font-heading); }
.sign small { color: var(--gilt); font-size: 0.7rem; letter-spacing: 0.16em; text-transform: uppercase; }

main { width: min(var(--page-width), 100% - 2rem); margin: 0 auto; padding: 1.5rem 0 3rem; }
