.pasting {
  --code-min-height: 12rem;
  --code-max-height: 24rem;
  display: grid;
  grid-template-columns: repeat(2, minmax(0, 1fr));
  align-items: start;
  gap: 2rem;
}

.stack { --gap: 0.8rem; min-width: 0; }
pre { margin: 0; overflow-x: auto; font-size: 0.8rem; }

/* A tab has to look unlike a space, in the field and in the copy of its text that's drawn. */
.pasting :global(*) { tab-size: 8; }

.outcome {
  --background: var(--card);
  padding: 1.1rem 1.25rem 1.25rem;
  border: 1px solid var(--border);
  border-radius: 0.3rem;
  background: var(--card);
}

@media (width < 62rem) {
  .pasting { grid-template-columns: minmax(0, 1fr); }
}
