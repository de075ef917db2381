.cover {
  --ground: oklch(0.42 0.1 var(--hue));
  --foil: #f6e3b4;
  container-type: inline-size;
  display: block;
  width: 100%;
  aspect-ratio: 2 / 3;
  border-radius: 2px 5px 5px 2px;
  color: var(--foil);
  background:
    linear-gradient(90deg, #0005, #fff2 3%, #0004 6%, #fff1 8%, transparent 14%),
    repeating-linear-gradient(0deg, #0000000d 0 1px, transparent 1px 3px),
    var(--ground);
  box-shadow: 0 1px 2px #0005, 3px 6px 12px -4px #0007;
  print-color-adjust: exact;
}

.boards {
  display: grid;
  grid-template: minmax(0, 1fr) auto 26cqw / minmax(0, 1fr);
  place-items: center;
  height: 150cqw;
  padding: 9cqw 8cqw 8cqw 14cqw;
  position: relative;
  overflow: hidden;
  font-family: var(--font-heading);
  text-align: center;
  white-space: normal;
  overflow-wrap: anywhere;
}

.boards::before {
  content: "";
  position: absolute;
  inset: 5cqw 5cqw 5cqw 11cqw;
  border: 1px solid;
  opacity: 0.55;
}

.title {
  max-height: 100%;
  overflow: hidden;
  font-size: 11.5cqw;
  font-weight: 700;
  line-height: 1.15;
}

.title.long { font-size: 10.5cqw; }

.author {
  max-height: 100%;
  overflow: hidden;
  font-size: 8cqw;
  font-style: italic;
  line-height: 1.15;
}

.emblem { display: grid; place-items: center; width: 52cqw; height: 52cqw; border-radius: 50%; }
.emblem :global(svg) { width: 42cqw; height: 42cqw; stroke-width: 1.1; }

.binding-1 { --ground: oklch(0.31 0.07 var(--hue)); }
.binding-1 .boards::before { border-width: 3px 0; border-style: double; }

.binding-2 { --ground: oklch(0.87 0.06 var(--hue)); --foil: oklch(0.3 0.08 var(--hue)); }

.binding-3 { --ground: oklch(0.49 0.12 var(--hue)); --foil: #fff3d6; }
.binding-3 .boards::before { content: none; }
.binding-3 .emblem { background: var(--foil); color: var(--ground); }
.binding-3 .emblem :global(svg) { width: 32cqw; height: 32cqw; stroke-width: 1.5; }

/* A thumbnail has no room for words. */
@container (width < 3.5rem) {
  .boards { grid-template-rows: 1fr; }
  .title, .author { display: none; }
  .emblem :global(svg) { width: 56cqw; height: 56cqw; stroke-width: 1.8; }
}
