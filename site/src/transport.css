.transport {
  grid-area: transport;
  display: flex;
  align-items: center;
  justify-content: space-between;
  gap: 0.5rem;
  padding: 0.35rem 0 0.35rem 0.9rem;
}

/* The digits mustn't push their neighbors about as they run. */
#clock { min-width: 7ch; font-variant-numeric: tabular-nums; text-align: center; white-space: nowrap; }

.toggle { width: 5.2rem; border-color: var(--brass); background: #ffffff10; }
.toggle:hover { background: #ffffff22; }
.segmented { background: #ffffff10; }
.segmented button { padding-inline: 0.5rem; }
.segmented [aria-pressed="true"] { color: var(--gold); }

@media (max-width: 699px) {
  .transport { gap: 0.25rem; padding-inline: 0; }
}
