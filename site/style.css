@import "stet/look";

@palette { color: #a3294b; gray: warm }

:root {
  --font-heading: "Iowan Old Style", "Palatino Linotype", Palatino, Georgia, "Liberation Serif", serif;
  --font-sans: var(--font-heading);
  --font-size: 17px;
  --paper: light-dark(#f7efe0, #1d1719);
  --sheet: light-dark(#fffbf2, #292123);
  --rule: light-dark(#dfd0b4, #4a3d3d);
  --heavy-rule: light-dark(#b9a37a, #7d6a64);
  --pencil: light-dark(#3458a8, #9dbbff);
  --rose: light-dark(#b8264f, #ff8aa5);
  --gold: light-dark(#8a6416, #e3c073);
  --lamplight: light-dark(#ffe08a, #85640f);
  --leaf: light-dark(#24694f, #7fd0ab);
}

html, body { background: var(--paper); }
body { font-variant-numeric: lining-nums; }

/* The look's ordinary buttons are gray, which is cold on this paper. */
button:not(.primary, .danger, .ghost, .plain) {
  background: light-dark(#eadcc0, #403436);
  &:hover:enabled { background: light-dark(#e0cea9, #504143); }
}

h3 { margin-bottom: 0.35rem; font-size: 1.15rem; letter-spacing: 0; }

@media (prefers-reduced-motion: reduce) {
  *, ::before, ::after { animation: none !important; transition: none !important; }
}
