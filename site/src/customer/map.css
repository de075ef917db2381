.map {
  --night: #10231f;
  margin-top: 2.75rem;
  border-radius: 0.9rem;
  background: var(--night);
  color: #e9e2cd;
  overflow: hidden;
}

header {
  display: flex;
  flex-wrap: wrap;
  align-items: baseline;
  gap: 0.1rem 1rem;
  padding: 1.1rem 1.4rem 0.5rem;
}

header p, .legend { color: #aebfb4; font-size: 0.9rem; }

.map :global(.zoomable-frame) { background: none; }
.sky { display: block; width: 100%; }

.road { stroke: #ffffff2b; stroke-width: 1; }
.road.taken { stroke: var(--gilt); stroke-width: 3; stroke-linecap: round; }

.star { --glow: oklch(0.76 0.13 var(--hue)); cursor: pointer; }
.dot { fill: var(--glow); }
.halo { fill: var(--glow); opacity: 0.12; transition: opacity 0.15s; }

text {
  fill: #cfd3c2;
  stroke: var(--night);
  stroke-width: 0.32em;
  stroke-linejoin: round;
  paint-order: stroke;
  font-family: var(--font-heading);
  text-anchor: middle;
}

.star:hover .halo, .lit .halo { opacity: 0.4; }
.star:hover text { fill: white; }
.lit .dot { stroke: #fff3d6; stroke-width: 2; }
.lit text { fill: var(--gilt); font-weight: 700; }
.rejected { opacity: 0.35; }
.rejected text { text-decoration: line-through; stroke: none; }

.tie { stroke: #fff3d6; }
.tally { fill: var(--gilt); pointer-events: none; }
.tally text { fill: var(--night); stroke: none; font: 700 10px var(--font-sans); }

.legend {
  display: flex;
  flex-wrap: wrap;
  gap: 0.2rem 1.1rem;
  margin: 0;
  padding: 0.5rem 1.4rem 1.1rem;
  list-style: none;
  font-size: 0.8rem;
}

.legend li { margin: 0; }
.legend li::before { content: "● " / ""; color: oklch(0.76 0.13 var(--hue)); }

/* On a phone, or in a large shop, the zoom buttons would cover a corner of the map. */
.sky.crowded { margin-bottom: 2.75rem; }

@media (width < 48rem) {
  .sky { margin-bottom: 2.75rem; }
}

@media print {
  .map { display: none; }
}
