.controls { display: flex; flex-wrap: wrap; align-items: center; justify-content: end; gap: 0.5rem 1rem; }
.prompt { flex: 1 1 14rem; margin: 0; font-style: italic; line-height: 1.25; }
.row { --gap: 0.4rem; justify-content: end; }
