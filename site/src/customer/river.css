.river {
  --sky: light-dark(#f7e6c1, #222d3a);
  --hills: light-dark(#dcdcb4, #24383a);
  --water: light-dark(#9cc5c6, #1d4a55);
  --ripple: light-dark(#ffffff80, #ffffff24);
  --grass: light-dark(#7d9c5a, #3f5c35);
  --rock: light-dark(#aaa293, #6d6a63);
  position: relative;
  margin: 0;
  padding: 0;
  border-radius: 0.9rem 0.9rem 0 0;
  outline: none;
  overflow: hidden;
  list-style: none;
  print-color-adjust: exact;
}

.place { position: relative; margin: 0; }
.scene { position: relative; }
.standing { position: relative; z-index: 1; }
.stone .standing { animation: arrive 0.4s ease-out; }

/* This is the stone, or the bit of bank, that a book stands on. */
.standing::before {
  content: "";
  position: absolute;
  z-index: -1;
  inset: auto -22% -12%;
  height: 26%;
  border-radius: 48% 52% 42% 58% / 55% 50% 50% 45%;
  background: var(--rock);
  box-shadow: 0 9px 0 color-mix(in srgb, var(--rock), black 28%), 0 12px 0 7px var(--ripple);
}

.near, .far { --rock: var(--grass); }

.gap {
  display: grid;
  place-items: center;
  aspect-ratio: 2 / 3;
  border: 2px dashed;
  border-radius: 4px;
  background: var(--card);
  color: var(--muted-foreground);
  font: 2.5rem var(--font-heading);
}

.tag {
  display: grid;
  justify-items: center;
  padding: 0.3rem 0.7rem;
  border-radius: 0.6rem;
  background: var(--card);
  box-shadow: 0 1px 4px #0003;
  line-height: 1.3;
}

.readers { color: var(--primary-text); font-size: 0.82rem; white-space: nowrap; }

.caption { display: flex; flex-direction: column; gap: 0.25rem; }
.caption h2 { font-size: 1.15rem; }
.caption .note { margin-bottom: 0.3rem; }
.byline { color: var(--muted-foreground); font-size: 0.8rem; }

/* On a wide screen, the path crosses from left to right. */
@media (width >= 68rem) {
  .river { --depth: 20rem; display: flex; justify-content: space-between; padding-bottom: 4px; }

  .river::before {
    content: "";
    position: absolute;
    inset: 0 0 auto;
    height: var(--depth);
    background:
      radial-gradient(2.2rem 2px at 30% 30%, var(--ripple) 90%, transparent) 0 100% / 13rem 6rem repeat-x,
      radial-gradient(3rem 2px at 60% 86%, var(--ripple) 90%, transparent) 0 100% / 19rem 6rem repeat-x,
      linear-gradient(transparent 64%, var(--water) 64%),
      radial-gradient(34% 24% at 22% 66%, var(--hills) 99%, transparent),
      radial-gradient(40% 17% at 74% 66%, var(--hills) 99%, transparent),
      var(--sky);
  }

  .place { display: flex; flex: 0 1 25%; flex-direction: column; min-width: 0; }
  .river:has(.hop) .place { flex: 1; }

  .scene { display: grid; place-items: end center; height: var(--depth); padding-bottom: 3.9rem; }
  .standing { width: 6.9rem; }

  :is(.near, .far) .standing::before { content: none; }

  :is(.near, .far) .scene::before {
    content: "";
    position: absolute;
    inset: 60% 0 0;
    background: var(--grass);
  }

  .near .scene::before { border-top-right-radius: 45% 100%; }
  .far .scene::before { border-top-left-radius: 45% 100%; }

  .hop {
    position: absolute;
    inset: 2.3rem auto auto -44%;
    display: grid;
    place-items: start center;
    width: 88%;
    height: 3rem;
    border: 2px dashed var(--ribbon);
    border-bottom: 0;
    border-radius: 50% 50% 0 0 / 100% 100% 0 0;
  }

  .tag { position: absolute; top: -1.4rem; left: 50%; translate: -50%; }
  .caption { flex: 1; align-items: center; padding: 0.9rem 0.6rem 0; text-align: center; }
  .caption :global(button) { margin-top: auto; }
}

/* On a narrow one, it runs down the side. */
@media (width < 68rem) {
  .river {
    border-radius: 0.9rem;
    background: linear-gradient(90deg, var(--water) 8rem, var(--card) 8rem);
  }

  .place { display: grid; grid-template-columns: 8rem minmax(0, 1fr); }
  .scene { padding: 1rem 1.8rem 2.6rem; }
  .hop { grid-column: 1 / -1; padding-inline: 0.6rem; }
  .tag { display: flex; flex-wrap: wrap; gap: 0 0.75rem; width: fit-content; }
  .tag::before { content: "↓"; color: var(--ribbon); font-size: 0.82rem; }
  .caption { align-items: start; padding: 1rem; }
}
