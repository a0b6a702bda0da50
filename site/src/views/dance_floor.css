ellipse { fill: #ffe7b00f; stroke: #c9a24e55; stroke-dasharray: 2 6; stroke-linecap: round; stroke-width: 2; transition: fill 0.6s; }
.lit ellipse { fill: #ffe7b026; }
.lit.revealed ellipse { fill: #ffd98a45; }
.gossip rect { fill: #431729; }
text { fill: #ead3d9; font-size: 19px; font-style: italic; text-anchor: middle; }
.happy text { fill: #fff3cf; font-weight: 700; }

.heart { fill: #ff8aa533; stroke: #ff8aa5; stroke-width: 1.3; }
.revealed .heart { fill: #ff6b8f; animation: beat 1.8s calc(var(--turn) * -0.3s) infinite; }
.longing { fill: none; stroke: #ff8aa5; stroke-width: 4; stroke-dasharray: 1 9; stroke-linecap: round; }

@keyframes beat {
  12%, 36% { scale: 1.3; }
  24%, 50% { scale: 1; }
}
