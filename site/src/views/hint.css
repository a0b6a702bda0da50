.hint { outline: none; scroll-margin: 0.75rem; }
.hint.open { margin-top: 0.5rem; padding: 0.5rem; border: 1px solid var(--gold); border-radius: 0.5rem; background: var(--paper); }

.words { display: grid; grid-template-columns: minmax(0, 1fr); gap: 0.35rem; }
p { margin: 0; font-size: 0.9rem; line-height: 1.25; }
.advice { font-size: 1rem; font-weight: 700; }
.row { --gap: 0.4rem; justify-content: space-between; margin-top: 0.5rem; }
.ghost { margin-left: auto; }
