.outcome {
  display: flex;
  flex-wrap: wrap;
  align-items: center;
  gap: 0.75rem 1.25rem;
  padding: 0.75rem 1rem;
  border: 1px solid var(--rule);
  border-radius: 0.75rem;
  outline: none;
  background: var(--sheet);
}

.outcome > div:first-child { flex: 1 1 16rem; }
h3 { margin: 0; color: var(--rose); font-size: 1.35rem; }
p { margin: 0; }
.onward { display: grid; justify-items: center; gap: 0.4rem; margin-inline: auto; }
.row { --gap: 0.4rem; }

.bouquet { display: inline-flex; color: var(--heavy-rule); }
.outcome .bouquet { font-size: 1.5rem; }
.bouquet span { opacity: 0.55; }
.bouquet .won { color: var(--rose); opacity: 1; }
.bouquet :global(svg) { display: block; width: 1.4em; height: 1.4em; }
.won :global(svg) { fill: color-mix(in srgb, var(--rose) 25%, transparent); }
