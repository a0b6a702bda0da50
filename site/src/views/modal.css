.modal { width: 56rem; max-width: calc(100vw - 1.5rem); background: var(--paper); }
header { display: flex; align-items: center; justify-content: space-between; margin-bottom: 0.75rem; }
h2 { margin: 0; font-size: 1.5rem; }
