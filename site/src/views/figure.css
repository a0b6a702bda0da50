.guest { cursor: pointer; outline: none; transition: translate 0.45s cubic-bezier(0.4, 0, 0.2, 1); }
.body { transition: scale 0.15s; }
.name { transition: translate 0.45s; }
.name.above { translate: 0 -87px; }
.rim { fill: #fdf6e6; stroke: #0005; stroke-width: 2; }
.place-card { fill: #fdf6e6; stroke: #0004; }
.guest text { fill: #33202a; font-size: 18px; font-weight: 700; text-anchor: middle; }

@media (hover: hover) {
  .guest[aria-disabled="false"]:hover .body { scale: 1.06; }
}

.guest:focus-visible .rim { stroke: #8fd3ff; stroke-width: 6; }
.guest:is([aria-pressed="true"], .target) .body { scale: 1.16; filter: drop-shadow(0 0 9px #ffd76a); }
.guest:is([aria-pressed="true"], .target) :is(.rim, .place-card) { fill: #ffd76a; }
.guest[aria-disabled="true"] { opacity: 1; cursor: default; }

.guest.lifted { opacity: 0.4; }
.ghost-figure { pointer-events: none; filter: drop-shadow(0 6px 6px #0008); }

.waltzing { --blush: 0.85; }
.waltzing .body { transform-origin: 0 90px; animation: waltz 1.8s ease-in-out infinite; }

@keyframes waltz {
  25% { rotate: 7deg; }
  75% { rotate: -7deg; }
}

@media (max-width: 40rem) {
  .guest text { font-size: 21px; }
}
