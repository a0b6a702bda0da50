.review > p { margin: 0 0 0.75rem; }
ol { display: grid; gap: 1rem; margin: 0; padding: 0; list-style: none; }

.assessment { display: grid; grid-template-columns: minmax(0, 1fr); gap: 0.4rem; margin: 0; padding-top: 0.6rem; border-top: 1px solid var(--rule); }
.assessment p { margin: 0; color: var(--muted-foreground); font-size: 0.85rem; }
header { display: flex; flex-wrap: wrap; align-items: center; gap: 0 0.75rem; }
h4 { margin: 0; font-size: 1.05rem; }
.narrowing { margin-right: auto; }
.grade { margin-left: auto; color: var(--muted-foreground); font-style: italic; }

.score {
  display: grid;
  place-items: center;
  width: 2.8rem;
  height: 2.8rem;
  border-radius: 50%;
  background:
    radial-gradient(closest-side, var(--paper) 78%, transparent 81%),
    conic-gradient(var(--leaf) var(--score), var(--rule) 0);
}

.piles { display: flex; gap: 2px; height: 1.6rem; overflow: hidden; border-radius: 0.4rem; }

.piles span {
  display: grid;
  flex-basis: 0;
  place-content: center;
  min-width: 2px;
  overflow: hidden;
  background: light-dark(#dcc9a0, #57484a);
  font-size: 0.75rem;
}

.piles .heard { min-width: 5px; background: #b8264f; color: #fff; }
.piles span:focus-visible { min-width: 10px; outline: 3px solid var(--foreground); outline-offset: -3px; }

button { justify-self: start; }
details button { margin-top: 0.4rem; }

details { margin: 0; padding: 0; border: 0; }
summary { width: fit-content; padding: 0; color: var(--rose); font-size: 0.9rem; }
details .piles { margin-block: 0.4rem; }

.suggestion { display: flex; flex-wrap: wrap; gap: 0.4rem; margin-top: 0.4rem; font-size: 0.85rem; text-align: center; }
.suggestion > div { flex: 1; padding: 0.25rem 0.4rem; border: 1px dashed var(--heavy-rule); border-radius: 0.5rem; }

@media (max-width: 40rem) {
  header { display: grid; grid-template-columns: auto 1fr auto; }
  .grade { grid-area: 2 / 1 / 3 / 3; margin: 0; }
  .score { grid-area: 1 / 3 / 3; }
  button { min-height: 2.6rem; }
  .suggestion { flex-wrap: nowrap; gap: 0.2rem; }
  .suggestion > div { min-width: 0; padding-inline: 0.1rem; }
}
