.steps {
  display: grid;
  grid-template-columns: repeat(auto-fit, minmax(13rem, 1fr));
  gap: 0.5rem;
  margin: 0;
  padding: 0;
  list-style: none;
  counter-reset: step;
}

li { margin: 0; padding: 0.6rem 0.8rem; border: 1px solid var(--rule); border-radius: 0.5rem; background: var(--sheet); font-size: 0.9rem; line-height: 1.3; }
li b { display: block; margin-bottom: 0.15rem; color: var(--rose); font-size: 1.05rem; }
li b::before { counter-increment: step; content: counter(step) ". "; }

.details { display: grid; grid-template-columns: max-content 1fr; gap: 0.6rem 1.25rem; margin: 1rem 0 0; line-height: 1.35; }
dt { color: var(--gold); font-size: 1rem; font-weight: 700; }
dd { margin: 0; }

@media (max-width: 40rem) {
  .details { grid-template-columns: 1fr; gap: 0.1rem; }
  dd { margin-bottom: 0.6rem; }
}
