.index-card {
  display: grid;
  grid-template-columns: minmax(0, 1fr);
  gap: 1rem;
  padding: 1.1rem 1.25rem 1.25rem;
  border: 1px solid var(--border);
  border-radius: 0.3rem;
  background: var(--card);
  box-shadow: 4px 4px 0 var(--secondary), 4px 4px 0 1px var(--border);
}

h2 { margin-inline: -1.25rem; padding: 0 1.25rem 0.6rem; border-bottom: 3px double var(--ribbon); }

.repeat {
  padding: 0.5rem 0.7rem;
  border-radius: 0.3rem;
  background: var(--warning-soft);
  font-size: 0.85rem;
}
