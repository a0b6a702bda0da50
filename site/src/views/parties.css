ol { display: grid; grid-template-columns: repeat(auto-fill, minmax(14rem, 1fr)); gap: 0.75rem; margin: 0; padding: 0; list-style: none; }
li { display: grid; margin: 0; }

.party {
  display: grid;
  grid-template-rows: auto 1fr auto auto;
  align-items: start;
  justify-content: stretch;
  gap: 0.3rem;
  padding: 0.75rem;
  border: 1px solid var(--rule);
  border-radius: 0.75rem;
  background: var(--sheet);
  font-size: 0.9rem;
  text-align: left;
  white-space: normal;
}

.party:hover { border-color: var(--gold); }
.party[aria-current="true"] { border-color: var(--rose); box-shadow: 0 0 0 1px var(--rose); }
.title { font-size: 1.1rem; }
.hostesses { display: flex; align-items: center; gap: 0.2rem; margin-top: 0.25rem; }
.hostesses :global(.cameo) { width: 2.1rem; height: 2.1rem; }
.hostesses :global(.bouquet) { margin-left: auto; }
.progress { color: var(--gold); }
