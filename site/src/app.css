main {
  display: grid;
  grid-template-columns: minmax(0, 1fr) 18.5rem;
  gap: 0.75rem 1rem;

  /* This is as wide as it can be while the stage, the bar and the strip all fit in the window. */
  max-width: clamp(73rem, 148vh, 100rem);
  margin: 0 auto;
  padding: 0.75rem 1.25rem 3rem;
}

.theater, aside { border: 1px solid var(--rule); border-radius: 15px; background: var(--panel); }

.theater {
  container-type: inline-size;
  display: grid;
  grid-template:
    "caption caption"
    "stage stage"
    "transport timeline"
    "transport note"
    "strip strip"
    "prediction prediction" / auto minmax(0, 1fr);
  align-content: start;
}

#caption {
  grid-area: caption;
  display: grid;
  place-items: center;
  box-sizing: content-box;
  margin: 0;
  padding: 0.45rem 0.75rem;
  border-bottom: 1px solid var(--brass);
  font: min(1.1rem, 2.05cqw) / 1.3 var(--font-heading);
  text-align: center;
}

aside {
  display: grid;
  grid-template-columns: repeat(auto-fit, minmax(15rem, 1fr));
  gap: 0.7rem 2rem;

  /* The list of sleepers grows, and mustn't move the sliders above it. */
  align-content: start;
  padding: 0.9rem 1rem;
}

@media (max-width: 999px) {
  main { grid-template-columns: minmax(0, 1fr); padding-inline: 0.5rem; }
}

/* A longer caption mustn't move the stage out from under a finger. */
@media (max-width: 1199px) {
  #caption { min-height: 2lh; font-size: 1rem; }
}

@media (max-width: 699px) {
  .theater { display: block; }
}

@media (max-width: 479px) {
  #caption { min-height: 3lh; padding-inline: 0; }

  /* The stage can stick only within its parent's box, so that has to be the whole page. */
  main { display: block; }
  .theater { display: contents; }
}
