@import "stet/look";

@palette { color: #1f5444; gray: warm }

:root {
  --background: light-dark(#faf5e9, #171a18);
  --card: light-dark(#fffdf7, #1f2421);
  --muted: light-dark(#f6f0e1, #232825);
  --secondary: light-dark(#f0e8d5, #2a302c);
  --border: light-dark(#e3d9c3, #363d38);
  --shopfront: #14312a;
  --gilt: #e2bb6c;
  --ribbon: light-dark(#a63d22, #f0a07e);
  --wood: light-dark(#a97847, #6e4d2e);
  --page-width: 74rem;
  --font-size: 16px;
  --font-heading: "Iowan Old Style", "Palatino Linotype", Palatino, Georgia, "Liberation Serif", serif;
}

/* Each shelf has a color, which its covers and its dots on the map share. */
.cloth-comfort { --hue: 355; }
.cloth-crime { --hue: 28; }
.cloth-history { --hue: 70; }
.cloth-classics { --hue: 255; }
.cloth-literary { --hue: 305; }
.cloth-fantasy { --hue: 160; }
.cloth-science { --hue: 210; }
.cloth-nonfiction { --hue: 118; }
.cloth-other { --hue: 280; }

h1, h2, h3, p { margin: 0; }

h1, h2, h3 {
  letter-spacing: -0.01em;
  font-family: var(--font-heading);
  line-height: 1.15;
  overflow-wrap: anywhere;
}

h1 { font-size: 2.1rem; }
h2 { font-size: 1.45rem; }
h1:focus { outline: none; }

.lede { max-width: 38rem; color: var(--muted-foreground); font-size: 1.1rem; text-wrap: balance; }

.eyebrow {
  color: var(--ribbon);
  font-size: 0.72rem;
  font-weight: 700;
  letter-spacing: 0.14em;
  text-transform: uppercase;
}

.note { font: italic 1rem/1.3 var(--font-heading); overflow-wrap: anywhere; }
.put-off { color: var(--ribbon); font-size: 0.8rem; line-height: 1.35; }

@keyframes arrive {
  from { opacity: 0; translate: 0.75rem 0; }
}

@media (prefers-reduced-motion: reduce) {
  *, ::before, ::after { animation: none !important; transition: none !important; }
}
