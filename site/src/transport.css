.transport { display: flex; align-items: center; gap: 0.6rem; padding: 0.35rem 0.9rem; }

/* The digits mustn't push their neighbors about as they run. */
#clock { min-width: 7ch; font-variant-numeric: tabular-nums; text-align: right; white-space: nowrap; }
