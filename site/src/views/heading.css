.heading { display: flex; flex-wrap: wrap; align-items: end; justify-content: space-between; gap: 0.5rem 2rem; }
.heading > div { flex: 1 1 20rem; }
h2 { margin: 0; font-size: 1.6rem; letter-spacing: 0; }
h2 small { margin-left: 0.4rem; color: var(--gold); font-size: 0.85rem; font-weight: 400; white-space: nowrap; }
.badge { margin-left: 0.2rem; border: 1px solid; font-size: 0.85rem; vertical-align: baseline; }
p { margin: 0; color: var(--muted-foreground); }

dl { display: flex; margin: 0; text-align: center; }
dl div { display: flex; flex-direction: column-reverse; padding-inline: 1.25rem; }
dl div + div { border-left: 1px solid var(--rule); }
dt { color: var(--muted-foreground); font-size: 0.8rem; }
dd { margin: 0; font-size: 1.6rem; font-weight: 700; line-height: 1.1; }
.possible dd { color: var(--rose); }

@media (max-width: 40rem) {
  h2 { font-size: 1.3rem; }
  dl { margin-inline: auto; }
}
