.timeline { display: grid; padding: 0.2rem 0.9rem; }
input { width: 100%; margin: 0; accent-color: var(--gold); }

/* Its line is kept while it's empty, so that the slider doesn't move in mid-stroke. */
#looking-back { min-height: 1lh; color: var(--gold); text-align: center; }
