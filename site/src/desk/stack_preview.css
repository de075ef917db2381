h3 { font-size: 1.1rem; }

.mistakes { max-height: 16rem; margin: 0; padding: 0; overflow-y: auto; list-style: none; }
.mistakes strong { color: var(--ribbon); }

.figures { display: flex; flex-wrap: wrap; gap: 0.6rem 1.6rem; margin: 0; }
dt { color: var(--muted-foreground); font-size: 0.85rem; }
dd { margin: 0; font: 700 1.5rem var(--font-heading); }
