header { grid-column: 1 / -1; display: flex; flex-wrap: wrap; align-items: baseline; gap: 0 1rem; }
h1 { margin: 0; color: var(--gold); font-size: 1.9rem; font-weight: 500; letter-spacing: 0; }
header p { margin: 0; color: var(--dim); font: italic 1.1rem var(--font-heading); }

.experiments { display: flex; flex-wrap: wrap; align-items: center; gap: 0.35rem; margin-left: auto; }
button.small { border-color: var(--rule); background: #ffffff10; }
button.small:enabled:hover { background: #ffffff22; }
button.small[aria-pressed="true"] { border-color: var(--gold); color: var(--gold); }

@media (max-width: 999px) {
  h1 { font-size: 1.6rem; }
  header p { font-size: 0.95rem; }
}

@media (max-width: 699px) {
  .experiments { margin: 0.5rem 0 0; gap: 0.25rem; }
  .experiments button { padding-inline: 0.5rem; font-size: 0.8rem; }
  .experiments small { display: none; }
}
