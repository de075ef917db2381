.pile { margin-top: 1.25rem; }
.pile button { max-width: 100%; height: auto; border-radius: 1rem; white-space: normal; }

@media print {
  .pile { display: none; }
}
