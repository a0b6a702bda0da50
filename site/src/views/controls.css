.controls { display: flex; flex-wrap: wrap; align-items: start; justify-content: end; gap: 0.25rem 1rem; outline: none; }

/* There's room for two lines, so that the page doesn't jump as the advice changes. */
.prompt { display: grid; flex: 1 1 14rem; align-items: center; min-height: 2.5em; margin: 0; font-style: italic; line-height: 1.25; }
.row { --gap: 0.4rem; align-items: start; justify-content: end; }

/* The room for Undo shuffle is always kept, so that nothing moves as it comes and goes. */
.shuffle { position: relative; display: flex; margin-bottom: 2.4rem; }
.undo { position: absolute; top: calc(100% + 0.4rem); left: 0; min-width: 100%; min-height: 2rem; white-space: nowrap; }

/* Back to dinner takes the place of To the dance, so that a second press there can't end the game.
   The band stands further off than the page shifts when it loses its scroll bar. */
.doorway { min-width: 8.5rem; }
.band { margin-right: 1.25rem; }

@media (max-width: 40rem) {
  .prompt { text-align: center; }
  .row { flex: 1 1 100%; }
  .shuffle { flex: 1 1 auto; }
  button { flex: 1 1 auto; min-height: 2.6rem; padding-inline: 0.5rem; }
  button :global(svg) { display: none; }

  /* Each keeps to its own side, even if the row wraps. */
  .doorway { min-width: 0; max-width: 42%; white-space: normal; }
  .band { max-width: calc(58% - 1.25rem); margin-right: auto; white-space: normal; }
}

/* In a wide typeface, the longest advice takes three lines on a small phone. */
@media (max-width: 24rem) {
  .prompt { min-height: 3.75em; }
}
