.room {
  padding: 0.5rem;
  border-radius: 0.75rem;
  background:
    radial-gradient(ellipse at 50% 55%, transparent 45%, #0008),
    repeating-linear-gradient(45deg, #ffffff08 0 1px, transparent 1px 22px),
    repeating-linear-gradient(-45deg, #ffffff08 0 1px, transparent 1px 22px),
    #1f4a41;
  box-shadow: inset 0 0 0 4px #14312b, inset 0 0 0 5px #c9a24e99;
}

svg {
  display: block;
  width: 100%;
  overflow: visible;
  font-family: var(--font-heading);
  user-select: none;
  -webkit-user-select: none;
  -webkit-tap-highlight-color: transparent;
}

.guest { cursor: pointer; outline: none; transition: translate 0.45s cubic-bezier(0.4, 0, 0.2, 1); }
.body { transition: scale 0.15s; }
.name { transition: translate 0.45s; }
.name.above { translate: 0 -87px; }
.rim { fill: #fdf6e6; stroke: #0005; stroke-width: 2; }
.place-card { fill: #fdf6e6; stroke: #0004; }
.guest text { fill: #33202a; font-size: 18px; font-weight: 700; text-anchor: middle; }

@media (hover: hover) {
  .guest:hover .body { scale: 1.06; }
}

.guest:focus-visible .rim { stroke: #8fd3ff; stroke-width: 6; }
.guest[aria-pressed="true"] .body { scale: 1.16; filter: drop-shadow(0 0 9px #ffd76a); }
.guest[aria-pressed="true"] :is(.rim, .place-card) { fill: #ffd76a; }
