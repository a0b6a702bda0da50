.masthead {
  display: flex;
  align-items: center;
  gap: 0.25rem;
  margin-bottom: 0.75rem;
  padding-block: 0.5rem;
  border-bottom: 3px double var(--rule);
}

h1 { margin: 0 auto 0 0; color: var(--rose); font-size: clamp(1.15rem, 4.5vw, 1.5rem); font-style: italic; letter-spacing: 0; }

@media (max-width: 46rem) {
  .masthead { gap: 0; }
  button { min-width: 0; padding-inline: 0.5rem; }
  button span { display: none; }
}
