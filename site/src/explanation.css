footer {
  grid-column: 1 / -1;
  display: grid;
  grid-template-columns: repeat(auto-fit, minmax(15rem, 1fr));
  gap: 1.25rem 2.5rem;
  padding: 1.25rem 1rem 0;
}

h2 { color: var(--gold); font-size: 1.25rem; }
p { margin: 0.4rem 0 0; color: var(--dim); line-height: 1.6; }
