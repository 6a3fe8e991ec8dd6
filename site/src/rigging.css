polyline, line, .hands { fill: none; stroke-linecap: round; stroke-linejoin: round; }

.rope { stroke: #c79f66; stroke-width: 5; }
.twist { stroke: #7d5a30; stroke-width: 5; stroke-dasharray: 1.5 6; stroke-linecap: butt; }
.sparks { stroke: #fff6d0; stroke-width: 8; stroke-dasharray: 0.1 19.9; }
.knot { fill: var(--gold); stroke: #6b4a1c; stroke-width: 1.5; }

.thread { stroke: var(--brass); }
.links { stroke: #d9c9a8; stroke-width: 2.4; stroke-dasharray: 1.5 4.5; }
#watch-own .links { stroke: var(--gold); stroke-width: 3.6; stroke-dasharray: 2 5.5; }

.bow { fill: none; stroke: var(--gold); stroke-width: 1.8; }
.case { stroke: #1c0f18; stroke-width: 1.2; }
.dial { fill: #fffaf0; stroke: #0005; }
.hours { fill: none; stroke: #4b3a35; stroke-width: 2; stroke-dasharray: 0.2 0.8; stroke-dashoffset: 0.1; }
.hands { stroke: #2b1d22; stroke-width: 1.4; }

.mark { stroke: var(--cream); stroke-width: 2; opacity: 0.4; }
