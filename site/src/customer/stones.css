.stones { display: grid; grid-template-columns: minmax(0, 1fr); gap: 1rem; }
h1 em { color: var(--ribbon); }

.ends {
  display: grid;
  grid-template-columns: repeat(auto-fit, minmax(min(20rem, 100%), 1fr));
  gap: 1rem 2rem;
}

.bank-choice { display: grid; align-content: start; gap: 0.45rem; }
.bank-choice :global(input) { width: 100%; height: 2.6rem; }

.chosen :global(input:not(:focus)::placeholder) {
  color: var(--foreground);
  font: 700 1.1rem var(--font-heading);
}

.ideas { display: flex; flex-wrap: wrap; gap: 0.3rem; }
.ideas button { height: auto; border-radius: 1rem; font-size: 0.8rem; white-space: normal; }
.ideas [aria-pressed="true"] { background: var(--primary); color: var(--primary-foreground); }

.verdict {
  display: flex;
  flex-wrap: wrap;
  align-items: center;
  justify-content: space-between;
  gap: 0.5rem;
  min-height: 2.4rem;
}

.verdict p { font: 700 1.3rem/1.2 var(--font-heading); }

@media print {
  .ends, .tools, .stones :global(button) { display: none; }
}
