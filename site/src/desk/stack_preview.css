h3 { font-size: 1.1rem; }

ul { max-height: 22rem; margin: 0; padding: 0; overflow-y: auto; list-style: none; }
.mistakes strong { color: var(--ribbon); }

.questions li { padding: 0.3rem 0.7rem 0.5rem; border-inline-start: 3px solid var(--border); }
.questions li.open { border-color: var(--ribbon); }
.questions .row { --gap: 0.4rem; margin-top: 0.3rem; }
.questions button { height: auto; min-height: 1.9rem; white-space: normal; }
.questions button[aria-pressed="true"] { background: var(--primary); color: var(--primary-foreground); }
.questions p, .questions button { overflow-wrap: anywhere; }

.figures { display: flex; flex-wrap: wrap; gap: 0.6rem 1.6rem; margin: 0; }
dt { color: var(--muted-foreground); font-size: 0.85rem; }
dd { margin: 0; font: 700 1.5rem var(--font-heading); }
