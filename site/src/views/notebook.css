.notebook {
  padding: 0.5rem clamp(0.35rem, 2vw, 0.75rem) 0.75rem;
  border: 1px solid var(--rule);
  border-radius: 0.75rem;
  background: var(--sheet);
  box-shadow: 0 2px 10px #3a200f14;
}

header { display: flex; align-items: center; gap: 0.5rem; margin-bottom: 0.3rem; }
h3 { flex: none; margin: 0 auto 0 0; }
.hearts { color: var(--muted-foreground); font-size: 0.85rem; }

/* Two of its lines are no taller than the header, so the squares stay under the pointer. */
.hearts.warning { display: flex; align-items: center; gap: 0.3rem; margin-block: -0.25rem; color: var(--rose); font-weight: 700; line-height: 1; }
.warning :global(svg), header button { flex: none; }

.offer { display: flex; align-items: center; gap: 0.75rem; margin-top: 0.5rem; padding-top: 0.6rem; border-top: 1px solid var(--rule); }
.offer p { flex: 1; margin: 0; color: var(--muted-foreground); font-size: 0.85rem; line-height: 1.25; }
