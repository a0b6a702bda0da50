.shadow { fill: #0004; }
.hem { fill: none; stroke: #e9dcc0; stroke-width: 13; stroke-dasharray: 0 12.12; stroke-linecap: round; }
.cloth { fill: #f8efdb; }
.cloth.coy { fill: #e6dbf4; }
.embroidery { fill: none; stroke: #c9a24e; stroke-dasharray: 2 4; }
.plate { fill: #fff; stroke: #c9a24e; stroke-width: 1.5; }

.thread line { stroke: #cf7f93; stroke-width: 2; stroke-dasharray: 5 4; }
.thread.tied line { stroke: #b8264f; stroke-width: 3.5; stroke-dasharray: none; }
.thread path { fill: #b8264f; stroke: #f8efdb; stroke-width: 1.5; }

.frame { fill: #c9a24e; stroke: #c9a24e; stroke-width: 6; stroke-dasharray: 0 7; stroke-linecap: round; }
.name { fill: #f0d48c; font-size: 19px; font-weight: 700; }
.habit { fill: #cfe0d6; font-size: 18px; font-style: italic; }

/* The aunts speak in turn, from left to right. */
.bubble { transform-origin: 40px 9px; animation: speak 0.35s calc(var(--turn) * 0.25s) backwards; }
.bubble path { fill: #fdf6e6; }
.bubble text { fill: #33202a; text-anchor: middle; }
.bubble.blushing path { fill: #ffd3dc; }
.bubble.blushing .report { fill: #a01640; }
.report { font-size: 26px; font-weight: 700; }
.remark { font-size: 17px; font-style: italic; }

@keyframes speak {
  from { scale: 0.3; opacity: 0; }
  70% { scale: 1.05; }
}
