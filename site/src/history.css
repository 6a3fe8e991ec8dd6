svg { display: block; width: 100%; max-width: 24rem; margin-top: 0.4rem; }
rect { fill: #ffffff08; }
text { fill: var(--dim); font-size: 11px; }
.wide-line { stroke: var(--dim); stroke-dasharray: 2 4; }

polyline { fill: none; stroke-linejoin: round; opacity: 0.65; }
.bold { stroke-width: 2.2; opacity: 1; }
#history-own { stroke: var(--gold); }

.legend { display: flex; gap: 0.7rem; white-space: nowrap; }
#key-own { color: var(--gold); }

.key::before {
  content: "";
  display: inline-block;
  width: 0.8rem;
  margin-right: 0.25rem;
  border-top: 2px solid;
  vertical-align: middle;
}
