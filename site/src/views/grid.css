.squares { display: table; width: 100%; margin: 0; border: 0; border-collapse: collapse; table-layout: fixed; }
.squares tr { border: 0; background: none; }
.squares :is(th, td) { height: auto; padding: 0; border: 0; background: none; color: inherit; font-size: 0.8rem; font-weight: 400; }
.squares .corner { width: 4.1rem; }
.squares thead th { text-align: center; line-height: 1.25; }
.squares th :global(.cameo) { display: block; width: min(1.4rem, 96%); height: auto; margin-inline: auto; }
.squares th span { display: flex; align-items: center; justify-content: end; gap: 0.2rem; padding-right: 0.15rem; }
.squares th span :global(.cameo) { width: 1.3rem; margin: 0; }
.squares th.lit, .squares :is(.picked, .hinted) th { border-radius: 0.3rem; background: #ffd76a; color: #33202a; }

.squares tbody td { border: 1px solid var(--rule); }
.squares tbody td:nth-child(4n + 1) { border-right-color: var(--heavy-rule); }
.squares tbody tr:nth-child(4n) td { border-bottom-color: var(--heavy-rule); }

.squares td:has(.diagonal) { --tint: #3fae82; background: color-mix(in srgb, var(--leaf) 14%, transparent); }

.square { display: block; width: 100%; min-height: 0; padding: 0; border-radius: 0; cursor: pointer; touch-action: manipulation; }
.square[data-mark="blank"] { background-color: color-mix(in srgb, var(--tint, #f0567f) var(--likelihood), transparent); }
.square text { fill: var(--foreground); font-size: 13px; text-anchor: middle; }
.square[aria-disabled="true"] { opacity: 1; cursor: default; }
.square:hover, .square:focus-visible { outline: 2px solid var(--gold); outline-offset: -2px; }
.square svg { display: block; width: 100%; height: auto; }

.cross, .ring { fill: none; stroke: var(--pencil); stroke-width: 2.2; stroke-linecap: round; }
.heart { fill: color-mix(in srgb, var(--rose) 35%, transparent); stroke: var(--rose); stroke-width: 1.6; }
[data-mark="spoken_for"] .cross { opacity: 0.35; scale: 0.6; }

.square[data-mark="ink_cross"] { background: color-mix(in srgb, var(--rule) 50%, transparent); }
[data-mark="ink_cross"] .cross { stroke: var(--muted-foreground); stroke-width: 1.5; scale: 0.75; }
[data-mark="ink_heart"] .heart { fill: var(--rose); }
[data-mark="ink_heart"] .ring { stroke: var(--leaf); stroke-width: 3; }

.squares .hinted td, .squares td:has(.mistake) { background: var(--lamplight); }
.guess svg { outline: 2px dashed var(--pencil); outline-offset: -2px; }
.square.guess .cross { opacity: 1; scale: 1; }

.caption { min-height: 1.5em; margin: 0.4rem 0 0; font-size: 0.85rem; text-align: center; }
