.room {
  padding: 0.5rem;
  border-radius: 0.75rem;
  background-color: #1f4a41;
  background-image:
    radial-gradient(ellipse at 50% 55%, transparent 45%, #0008),
    repeating-linear-gradient(45deg, #ffffff08 0 1px, transparent 1px 22px),
    repeating-linear-gradient(-45deg, #ffffff08 0 1px, transparent 1px 22px);
  box-shadow: inset 0 0 0 4px #0007, inset 0 0 0 5px #c9a24e99;
  transition: background-color 0.6s;
}

.ballroom { background-color: #5a2238; }

svg {
  display: block;
  width: 100%;
  overflow: visible;
  outline: none;
  scroll-margin: 1rem;
  font-family: var(--font-heading);
  user-select: none;
  -webkit-user-select: none;
  -webkit-tap-highlight-color: transparent;
}

svg:focus-visible { outline: 2px solid #8fd3ff; }
