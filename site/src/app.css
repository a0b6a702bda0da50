.page { max-width: 80rem; margin-inline: auto; padding: 0 clamp(0.5rem, 2vw, 1.5rem) 3rem; outline: none; }

main { display: grid; grid-template-columns: minmax(0, 1fr); gap: 1rem 1.5rem; }
.aside { width: 100%; max-width: 30rem; margin-inline: auto; }
.floor { display: grid; gap: 0.6rem; }

/* On a wide screen the notebook stays in view, beside the room and the diary. */
@media (min-width: 66rem) {
  main { grid-template-columns: minmax(0, 1fr) 24.5rem; grid-template-rows: auto auto 1fr; }
  main > :global(header) { grid-column: 1 / -1; }
  .floor, .record { grid-column: 1; }
  .aside { position: sticky; top: 0.75rem; grid-area: 2 / 2 / 4; align-self: start; }

  /* It doesn't move with the page, so it scrolls by itself if a hint makes it taller than the window. */
  .aside > :global(section) { max-height: calc(100dvh - 1.5rem); overflow-y: auto; scrollbar-width: thin; }
}
