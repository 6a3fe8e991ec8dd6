.timeline { grid-area: timeline; display: grid; padding: 0.2rem 0.9rem 0; }
input { width: 100%; margin: 0; accent-color: var(--gold); }

/* This keeps its line while she's looking back, when the warning in pinned.css takes its place. */
.note {
  grid-area: note;
  display: block;
  box-sizing: content-box;
  min-height: 1lh;
  padding-bottom: 0.2rem;
  line-height: 1rem;
  text-align: center;
}

/* The middle of the slider's thumb stops short of each end by half its width. */
#nods { width: calc(100% - 16px); height: 18px; margin-inline: 8px; overflow: visible; pointer-events: none; }
.nod line { stroke: currentColor; stroke-width: 1.5; }
.nod circle { fill: currentColor; }
.nod text { fill: var(--night); font-size: 10.5px; font-weight: 700; text-anchor: middle; }
