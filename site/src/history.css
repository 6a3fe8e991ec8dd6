svg { display: block; width: 100%; max-width: 24rem; margin-top: 0.4rem; }
rect { fill: #ffffff08; }
text { fill: var(--dim); font-size: 11px; }
.wide-line { stroke: var(--dim); stroke-dasharray: 2 4; }

polyline { fill: none; stroke-linejoin: round; opacity: 0.65; }
.bold { stroke-width: 2.2; opacity: 1; }
#history-own { stroke: var(--gold); }
