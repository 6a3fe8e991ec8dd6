section {
  grid-area: strip;
  display: grid;
  grid-template-columns: minmax(0, 240fr) minmax(0, 640fr);
  gap: 0.35rem 1.1rem;
  padding: 0.65rem 0.9rem 0.35rem;
  border-top: 1px solid var(--rule);
}

h2 { margin-bottom: 0.3rem; }
svg { display: block; width: 100%; overflow: visible; }

text { fill: currentColor; font-size: 11.5px; text-anchor: middle; }
polyline { fill: none; stroke: currentColor; stroke-width: 1.6; stroke-linejoin: round; }
.row-name { text-anchor: end; }
.rank-0 { color: var(--gold); }
.rank-1, .tick { color: var(--dim); }

.band { fill: #ffffff08; }
.axis { stroke: #6b556c; }
.strengths { fill: #f0c76733; stroke: var(--gold); stroke-width: 1.4; stroke-linejoin: round; }
.peak circle { fill: currentColor; }
.peak text { font-size: 13px; font-weight: 700; stroke: var(--panel); stroke-width: 4; paint-order: stroke; }

.stem { opacity: 0.3; }
.stem.bold { opacity: 1; stroke-width: 2; }
.pin circle { fill: var(--panel); stroke: currentColor; }
.pin text { font-weight: 700; }
.predicted circle { fill: currentColor; stroke-width: 4; }
.predicted text { fill: var(--night); }

@media (max-width: 699px) {
  section { grid-template-columns: minmax(0, 1fr); }
  small { display: block; }
  .movement { order: 1; }
}
