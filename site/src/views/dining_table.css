.shadow { fill: #0004; }
.hem { fill: none; stroke: #e9dcc0; stroke-width: 13; stroke-dasharray: 0 12.12; stroke-linecap: round; }
.cloth { fill: #f8efdb; }
.cloth.coy { fill: #e6dbf4; }
.embroidery { fill: none; stroke: #c9a24e; stroke-dasharray: 2 4; }
.plate { fill: #fff; stroke: #c9a24e; stroke-width: 1.5; }
.glow { fill: #ffd76a44; }
.candle { fill: #ffb938; stroke: #fff; stroke-width: 3; }

.frame { fill: #c9a24e; stroke: #c9a24e; stroke-width: 6; stroke-dasharray: 0 7; stroke-linecap: round; }
.name { fill: #f0d48c; font-size: 19px; font-weight: 700; }
.habit { fill: #cfe0d6; font-size: 18px; font-style: italic; }
