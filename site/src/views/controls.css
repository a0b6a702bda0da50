.controls { display: flex; flex-wrap: wrap; align-items: center; justify-content: end; gap: 0.25rem 1rem; outline: none; }

/* There's room for two lines, so that the page doesn't jump as the advice changes. */
.prompt { display: grid; flex: 1 1 14rem; align-items: center; min-height: 2.5em; margin: 0; font-style: italic; line-height: 1.25; }
.row { --gap: 0.4rem; justify-content: end; }

@media (max-width: 40rem) {
  .prompt { text-align: center; }
  .row { flex: 1 1 100%; }
  button { flex: 1 1 auto; min-height: 2.6rem; padding-inline: 0.5rem; }
  button :global(svg) { display: none; }
}
