.transport { display: flex; align-items: center; gap: 0.6rem; padding: 0.35rem 0.9rem; }

/* The digits mustn't push their neighbors about as they run. */
#clock { min-width: 7ch; font-variant-numeric: tabular-nums; text-align: right; white-space: nowrap; }

.toggle { width: 5.2rem; border-color: var(--brass); background: #ffffff10; }
.toggle:hover { background: #ffffff22; }
.segmented button { padding-inline: 0.5rem; }
.segmented [aria-pressed="true"] { color: var(--gold); }
