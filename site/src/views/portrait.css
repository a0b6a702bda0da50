.cameo { width: 1.75rem; height: 1.75rem; flex: none; }

/* Whoever draws a portrait can set --blush. */
.cheeks { fill: #ee4f6b; opacity: var(--blush, 0.18); transition: opacity 0.8s; }

.eyes, .mouth, .wire, .pearls { fill: none; stroke-linecap: round; }
.eyes { stroke: #24161a; stroke-width: 2.8; }
.mouth { stroke: #6e2229; stroke-width: 1.4; }
.wire { stroke: #3a2a24; stroke-width: 1.2; }
.wire.gold { stroke: #b9862a; }
.pearls { stroke: #fffaf0; stroke-width: 3.4; stroke-dasharray: 0 3.8; }
