.lock { display: grid; gap: 0.8rem; max-width: 24rem; margin: 3rem auto; padding: 2rem; }
.lock h1 { font-size: 1.6rem; }
.lock > :global(svg) { width: 2rem; height: 2rem; color: var(--ribbon); }
