ol { display: grid; gap: 0.4rem; margin: 0; padding: 0; list-style: none; }
li { display: grid; grid-template-columns: 1.5rem 1fr; align-items: center; }
.ordinal { color: var(--gold); font-size: 1.2rem; }

.tables { display: flex; flex-wrap: wrap; gap: 0.4rem; }

.entry {
  flex-basis: 0;
  padding: 0.25rem 0.4rem;
  border: 1px solid var(--rule);
  border-radius: 0.5rem;
  background: var(--sheet);
}

.entry p { margin: 0; font-size: 0.85rem; text-align: center; white-space: nowrap; }
.entry.coy { border-color: light-dark(#a98fd6, #7a62a8); }
.entry.blushing { background: light-dark(#ffe9ec, #3d2229); }
.entry.blushing .said { color: var(--rose); }

.company { display: flex; justify-content: center; }

.diner {
  display: grid;
  flex: 0 1 3.1rem;
  justify-items: center;
  min-width: 2.2rem;
  padding-top: 0.1rem;
  border-radius: 0.4rem;
  font-size: 0.75rem;
  line-height: 1.3;
}

.diner.picked { background: #ffd76a; color: #33202a; }
.diner.loved { font-weight: 700; }
.diner.loved :global(.cameo) { --blush: 0.8; border-radius: 50%; box-shadow: 0 0 0 2px var(--rose); }

.agreement { margin-left: 0.25rem; color: var(--leaf); }
.agreement :global(svg) { display: inline; width: 1em; height: 1em; vertical-align: -0.15em; stroke-width: 3; }
.entry[data-agreement="contradicted"] { border-color: var(--gold); background: light-dark(#ffeab0, #463612); }
.entry[data-agreement="contradicted"] .agreement { color: var(--foreground); }

/* A phone keeps each dinner to one row, with initials in place of names. */
@media (max-width: 40rem) {
  li { grid-template-columns: 1.1rem minmax(0, 1fr); }
  .ordinal { font-size: 1rem; }
  .tables { flex-wrap: nowrap; gap: 0.2rem; }
  .entry { min-width: 0; padding-inline: 0.1rem; }
  .entry p { font-size: 0.75rem; }
  .teller { display: none; }
  .diner { flex: 1 1 0; min-width: 0; }
  .diner :global(.cameo) { width: min(1.75rem, 92%); height: auto; }
  .name { font-size: 0; }
  .name::first-letter { font-size: 0.8rem; }

  /* A report that stands alone has room for names, and no place in a row to say whose it is. */
  .extracts .teller { display: inline; }
  .extracts .diner { flex: 0 1 3.1rem; }
  .extracts .name, .extracts .name::first-letter { font-size: 0.7rem; }
}
