.filing {
  display: grid;
  grid-template-columns: 22rem minmax(0, 1fr);
  align-items: start;
  gap: 2rem;
}

.desk { --gap: 1.25rem; }
.desk :global(.row-buttons) { display: inline-flex; }
.desk :global(.titles) { font-size: 0.85rem; white-space: normal; }
.desk :global(dialog.bare) { padding: 0; border: 0; background: none; }

@media (width < 62rem) {
  .filing { grid-template-columns: minmax(0, 1fr); }
}
