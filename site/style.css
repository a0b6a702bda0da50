@import "stet/look";

@palette { color: #a3294b; gray: warm }

:root {
  --font-heading: "Iowan Old Style", "Palatino Linotype", Palatino, Georgia, "Liberation Serif", serif;
  --font-sans: var(--font-heading);
  --font-size: 17px;
  --paper: light-dark(#f7efe0, #1d1719);
  --secondary: light-dark(#eee1c8, #403436);
  --input: light-dark(#7d7060, #9a8d88);
  --sheet: light-dark(#fffbf2, #292123);
  --rule: light-dark(#dfd0b4, #4a3d3d);
  --heavy-rule: light-dark(#b9a37a, #7d6a64);
  --pencil: light-dark(#3458a8, #9dbbff);
  --rose: light-dark(#b8264f, #ff8aa5);
  --gold: light-dark(#8a6416, #e3c073);
  --leaf: light-dark(#24694f, #7fd0ab);
}

html, body { background: var(--paper); }
body { font-variant-numeric: lining-nums; }

h3 { margin-bottom: 0.35rem; font-size: 1.15rem; letter-spacing: 0; }

@media (prefers-reduced-motion: reduce) {
  *, ::before, ::after { animation: none !important; transition: none !important; }
}
