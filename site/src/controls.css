section { display: grid; gap: 0.55rem; align-content: start; accent-color: var(--gold); }
.spread { display: flex; align-items: center; justify-content: space-between; gap: 0.5rem; }

/* A long reading always has its own line, since one that wrapped could move a slider in mid-stroke. */
.stacked { flex-direction: column; align-items: start; gap: 0; }

label { gap: 0.1rem; font-size: 0.85rem; }
input { width: 100%; accent-color: inherit; }
button.small { border-color: var(--rule); background: #ffffff10; }
button.small:enabled:hover { background: #ffffff22; }
select { width: 9rem; background-color: var(--night); font-weight: 600; }
.reading { font-variant-numeric: tabular-nums; }
#sleepers { min-height: 2lh; }
