.welcome {
  display: grid;
  justify-items: center;
  gap: 1rem;
  padding-top: 1.5rem;
  text-align: center;
}

h1 { font-size: clamp(2.1rem, 5.5vw, 3.6rem); }
h1 em { color: var(--ribbon); }

.finder { width: min(28rem, 100%); text-align: start; }

.finder :global(input) {
  width: 100%;
  height: 3rem;
  padding-inline: 1.25rem;
  border-radius: 2rem;
  font-size: 1.05rem;
}

.bookshelf {
  display: flex;
  flex-wrap: wrap;
  justify-content: center;
  row-gap: 1.75rem;
  width: 100%;
  margin: 1.75rem 0 0;
  padding: 0;
  list-style: none;
}

/* Each book stands on its own piece of plank, so that the shelf wraps with the books. */
.bookshelf li {
  width: 12.5%;
  padding-inline: 1%;
  border-bottom: 12px solid var(--wood);
  box-shadow: 0 4px 0 color-mix(in srgb, var(--wood), black 30%);
}

.bookshelf button { display: block; width: 100%; padding: 0; transition: transform 0.18s; }
.bookshelf button:is(:hover, :focus-visible) { transform: translateY(-10px) rotate(-1.5deg); }

@media (width < 48rem) {
  .welcome { padding-top: 0; }
  .bookshelf li { width: 25%; padding-inline: 1.5%; }
}
